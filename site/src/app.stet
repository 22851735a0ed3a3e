// A drill for towel mill inspectors: find the fault in a woven border, and name its cause.
import widgets/dialog { ConfirmDialog }
import widgets/tabs { Panel, Tabs }
import ./cloth { Textures }
import ./drill { Drill }
import ./grades { top_level }
import ./history { History }
import ./keys
import ./practice { PracticeLoom }
import ./session { Screen }
import ./sign_off { SignOff }
import ./taps
import ./trainee { Trainee }

// What's saved only changes by an answer, by the next roll, or once she has agreed, by starting an
// exam, handing it in or starting over.
claim never uses Storage.set except [
  session.answer_in_roll,
  session.start_next_roll,
  session.start_exam,
  session.answer_in_exam,
  session.hand_in,
  session.start_over,
]

claim never uses session.answer_in_roll except [session.pass, session.reject]
claim never uses Trainee.answer except [session.answer_in_roll]
claim never uses session.answer_in_exam except [session.pass, session.reject]
claim never uses Trainee.start_exam except [session.start_exam]
claim before session.start_exam(_) { dialog.confirm returned true }
claim never uses Trainee.hand_in except [session.hand_in]
claim before session.hand_in(_) { dialog.confirm returned true }
claim never uses Trainee.new except [session.start_over]
claim before session.start_over() { dialog.confirm returned true }

table title(screen: Screen) -> Str {
  :drill    => "Inspect"
  :practice => "Practice loom"
  :history  => "Record"
  :sign_off => "Sign-off"
}

live locked = Screen.all.filter(other => session.is_sitting and other != :sign_off)

view Page() {
  <div
    class="page"
    on.mount={taps.drop_second_halves()}
    on.keydown={if session.screen is :drill | :sign_off { keys.press(event) }}
  >
    <Textures/>
    <header class="masthead">
      <h1><img src="/icon.svg" alt=""/>"Reading Faults in Cloth"</h1>
      // The arrow keys change tabs here, so they mustn't move the mark as well.
      <nav on.keydown={if event.key is "ArrowLeft" | "ArrowRight" { event.stop_propagation() }}>
        <Tabs
          id="screens"
          aria-label="Screens"
          items={Screen.all}
          selected={session.screen}
          disabled={@locked.map(other => Int(other))}
          on.select={session.choose_screen(value)}
        >
          view label(screen) { {title(screen)} }
        </Tabs>
      </nav>
      <p class="level">
        <span id="level">"Level {session.level} of {top_level}"</span>
        <span class="rungs" aria-hidden="true">
          for rung in 1..=top_level { <i class.reached={rung <= session.level}></i> }
        </span>
      </p>
    </header>
    <main>
      <Panel id="screens">
        match session.screen {
          :drill => <Drill/>
          :practice => <PracticeLoom/>
          :history => <History/>
          :sign_off => <SignOff/>
        }
      </Panel>
    </main>
    <ConfirmDialog/>
  </div>
}
