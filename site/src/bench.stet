// The inspection bench: the sample, and the ticket that she fills in for the loom fixer.
import icons { Icon }
import widgets/shortcuts
import ./card { PatternCard }
import ./causes { CausePicker }
import ./chalk { Mark, Target }
import ./cloth { Towel }
import ./frame { Frame }
import ./glass { PickGlass }
import ./keys
import ./loom { Crossing }
import ./sample { Sample }
import ./session
import ./wording

pub view Bench(sample: Sample) {
  <div class="bench">
    <Cloth sample={sample}/>
    <div class="beside">
      <Ticket sample={sample}/>
      <details class="wide-only">
        <summary>"Keyboard shortcuts"</summary>
        <shortcuts.Sheet commands={keys.all_commands}/>
      </details>
    </div>
    <PatternCard sample={sample}/>
  </div>
}

view Ticket(sample: Sample) {
  <section
    class="ticket sheet"
    class.tight={session.is_sitting}
    aria-label="Ticket for the loom fixer"
  >
    <h3><span class="step">"1"</span>"Mark the flaw"</h3>
    <PickGlass
      sample={sample}
      mark={session.mark}
      cause={session.cause}
      on.move={session.move_mark(value)}
    />
    <h3><span class="step">"2"</span>"Pick its cause"</h3>
    <CausePicker
      chosen={session.cause}
      marked={session.mark.map(mark => (sample, mark))}
      is_blind={session.is_sitting}
      on.choose={session.choose_cause(value)}
    />
    <p class="message" class.muted={session.diagnosis is none} role="status">
      match (session.diagnosis, session.mark) {
        (some(diagnosis), _) => "“{wording.message(diagnosis)}”"
        (none, some(mark)) => "End {mark.end + 1}, pick {mark.pick + 1}. Now pick a cause."
        (none, none) => "Nothing is marked yet."
      }
    </p>
    if session.saved_answer is not none {
      <p class="unsent warning" role="status">
        if session.is_change_unsent {
          <Icon name={icons.triangle_alert}/>"This change isn't sent."
        }
      </p>
    }
    <button class="primary" disabled={session.diagnosis is none} on.click={session.reject()}>
      <Icon name={icons.wrench}/>"Tell the loom fixer"
    </button>
    <span class="or">"or, if it's flawless"</span>
    <button on.click={session.pass()}><Icon name={icons.check}/>"Pass the cloth"</button>
  </section>
}

view Cloth(sample: Sample) {
  // The zoom frame takes the arrow keys for panning while it has the focus.
  fn place_mark(crossing: Crossing) {
    session.place_mark(crossing)
    Window.focus("cloth")
  }

  <Frame label="Zoom in on the sample" id="cloth" tabindex="-1">
    <Towel
      sample={sample}
      fault={sample.fault}
      is_on_loom={true}
      id="sample"
      aria-label="The sample"
    >
      <Target draft={sample.draft} on.point={place_mark(value)}/>
      if session.mark is some(mark) {
        <Mark draft={sample.draft} mark={mark} cause={session.cause}/>
      }
    </Towel>
  </Frame>
}
