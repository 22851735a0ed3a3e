// The drill's keyboard shortcuts.
import widgets/shortcuts { Command }
import ./marks { Direction }
import ./session

pub type Shortcut = move(Direction)

pub live commands = Direction.all.map(direction => {
  Command {
    id: Shortcut.move(direction),
    label: "Move the mark {direction.name}",
    keys: direction.name,
  }
})

pub fn run(shortcut: Shortcut) {
  match shortcut {
    :move(direction) => session.move_mark(direction)
  }
}
