// A drill for towel mill inspectors: find the fault in a woven border, and name its cause.
import widgets/dialog { ConfirmDialog }
import widgets/tabs { Panel, Tabs }
import ./cloth { Textures }
import ./drill { Drill }
import ./grades { top_level }
import ./history { History }
import ./keys
import ./practice { PracticeLoom }
import ./session
import ./trainee { Trainee }

// What's saved only changes by an answer, by the next roll, or by starting over once she has
// agreed.
claim never uses Storage.set except [
  session.save_answer,
  session.save_next_roll,
  session.start_over,
]

claim never uses session.save_answer except [session.pass, session.reject]
claim never uses Trainee.answer except [session.save_answer]
claim never uses Trainee.new except [session.start_over]
claim before session.start_over() { dialog.confirm returned true }

table Screen | label: Str {
  drill      | "Inspect"
  practice   | "Practice loom"
  history    | "Record"
}

var screen = Screen.drill

view Page() {
  <div class="page" on.keydown={if @screen == :drill { keys.press(event) }}>
    <Textures/>
    <header class="masthead">
      <h1><img src="/icon.svg" alt=""/>"Reading Faults in Cloth"</h1>
      // The arrow keys change tabs here, so they mustn't move the mark as well.
      <nav on.keydown={if event.key is "ArrowLeft" | "ArrowRight" { event.stop_propagation() }}>
        <Tabs
          id="screens"
          aria-label="Screens"
          items={Screen.all}
          selected={@screen}
          on.select={@screen = value}
        >
          view label(screen) { {screen.label} }
        </Tabs>
      </nav>
      <p class="level">
        <span id="level">"Level {session.level} of {top_level}"</span>
        <span class="rungs" aria-hidden="true">
          for rung in 1..=top_level { <i class.reached={rung <= session.level}></i> }
        </span>
      </p>
    </header>
    <main>
      <Panel id="screens">
        match @screen {
          :drill => <Drill/>
          :practice => <PracticeLoom/>
          :history => <History/>
        }
      </Panel>
    </main>
    <ConfirmDialog/>
  </div>
}
