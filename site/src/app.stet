// A drill for towel mill inspectors: find the fault in a woven border, and name its cause.
import widgets/dialog { ConfirmDialog }
import widgets/tabs { Panel, Tabs }
import ./cloth { Textures }
import ./drill { Drill }
import ./grades { top_level }
import ./history { History }
import ./keys
import ./practice { PracticeLoom }
import ./session
import ./sign_off { SignOff }
import ./taps
import ./trainee { Trainee }

// What's saved only changes by an answer, by the next roll, or once she has agreed, by starting an
// exam, handing it in or starting over.
claim never uses Storage.set except [
  session.save_answer,
  session.save_next_roll,
  session.start_exam,
  session.give_in_exam,
  session.hand_in,
  session.start_over,
]

claim never uses session.save_answer except [session.pass, session.reject]
claim never uses Trainee.answer except [session.save_answer]
claim never uses session.give_in_exam except [session.pass, session.reject]
claim never uses Trainee.start_exam except [session.start_exam]
claim before session.start_exam(_) { dialog.confirm returned true }
claim never uses Trainee.hand_in except [session.hand_in]
claim before session.hand_in(_) { dialog.confirm returned true }
claim never uses Trainee.new except [session.start_over]
claim before session.start_over() { dialog.confirm returned true }

table Screen | label: Str {
  drill      | "Inspect"
  practice   | "Practice loom"
  history    | "Record"
  sign_off   | "Sign-off"
}

var chosen = Screen.drill

live screen = if session.is_sitting { Screen.sign_off } else { @chosen }
live locked = Screen.all.filter(other => session.is_sitting and other != :sign_off)

// A window that an exam has drawn to its tab stays there for the result.
task follow_exam {
  run while session.is_sitting

  @chosen = :sign_off
}

view Page() {
  <div
    class="page"
    on.mount={taps.drop_second_halves()}
    on.keydown={
      if @screen is :drill | :sign_off { keys.press(event, is_exam: @screen == :sign_off) }
    }
  >
    <Textures/>
    <header class="masthead">
      <h1><img src="/icon.svg" alt=""/>"Reading Faults in Cloth"</h1>
      // The arrow keys change tabs here, so they mustn't move the mark as well.
      <nav on.keydown={if event.key is "ArrowLeft" | "ArrowRight" { event.stop_propagation() }}>
        <Tabs
          id="screens"
          aria-label="Screens"
          items={Screen.all}
          selected={@screen}
          disabled={@locked.map(other => Int(other))}
          on.select={@chosen = value}
        >
          view label(screen) { {screen.label} }
        </Tabs>
      </nav>
      <p class="level">
        <span id="level">"Level {session.level} of {top_level}"</span>
        <span class="rungs" aria-hidden="true">
          for rung in 1..=top_level { <i class.reached={rung <= session.level}></i> }
        </span>
      </p>
    </header>
    <main>
      <Panel id="screens">
        match @screen {
          :drill => <Drill/>
          :practice => <PracticeLoom/>
          :history => <History/>
          :sign_off => <SignOff/>
        }
      </Panel>
    </main>
    <ConfirmDialog/>
  </div>
}
