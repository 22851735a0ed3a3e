// The keyboard shortcuts, which are the same in a roll and in an exam.
import widgets/shortcuts { Command, Listener }
import ./loom { Cause }
import ./marks { Direction }
import ./place { Stage }
import ./session
import ./wording

pub type Shortcut = move(Direction) | choose(Cause) | reject | pass | go_on

// This never changes, but as a constant it holds up the proofs in app.stet.
pub live all_commands = list_commands()

fn list_commands() -> List<Command<Shortcut>> {
  var listed = List<Command<Shortcut>>()
  for direction in Direction.all {
    label = "Move the mark {direction.name}"
    listed.push(Command { id: :move(direction), label, keys: direction.name })
  }

  for at, cause in Cause.all {
    listed.push(Command { id: :choose(cause), label: wording.title(cause), keys: "{at + 1}" })
  }

  listed.push(Command { id: :reject, label: "Tell the loom fixer", keys: "t" })
  listed.push(Command { id: :pass, label: "Pass the cloth", keys: "p" })
  listed.push(Command { id: :go_on, label: "Go on, after a verdict or a report", keys: "n" })
  listed
}

// Those that apply now. The other keys are left to the browser, so that the arrows still scroll.
fn commands_at(stage: Stage) -> List<Command<Shortcut>> {
  @all_commands.filter(command => {
    if stage is :inspecting(_) { command.id != :go_on } else { command.id == :go_on }
  })
}

var listener = Listener()

pub fn press(event: KeyEvent) {
  // A key that's held down would otherwise race through the verdict and the report.
  if event.repeat and event.key == "Enter" { return event.prevent_default() }
  shortcut = @listener.press(event, commands_at(session.stage)) else return
  if shortcut is :move(_) or not event.repeat { run(shortcut) }
}

fn run(shortcut: Shortcut) {
  match shortcut {
    :move(direction) => session.move_mark(direction)
    :choose(cause) => session.choose_cause(cause)
    :reject => session.reject()
    :pass => session.pass()
    :go_on => session.go_on()
  }
}
