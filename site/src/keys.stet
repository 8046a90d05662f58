import unicode
import widgets/shortcuts { Command }
import ./game
import ./rules/grid { Direction }

pub type Move = step(Direction) | undo | start_over | hint

pub const commands: List<Command<Move>> = [
  Command { id: Move.step(:north), label: "Step north", keys: "up" },
  Command { id: Move.step(:east), label: "Step east", keys: "right" },
  Command { id: Move.step(:south), label: "Step south", keys: "down" },
  Command { id: Move.step(:west), label: "Step west", keys: "left" },
  Command { id: Move.undo, label: "Undo", keys: "z" },
  Command { id: Move.start_over, label: "Start over", keys: "r" },
  Command { id: Move.hint, label: "Hint", keys: "h" },
]

// These work too, but the help doesn't need to list them.
const alternatives: List<Command<Move>> = [
  Command { id: Move.undo, label: "Undo", keys: "mod+z" },
  Command { id: Move.undo, label: "Undo", keys: "backspace" },
]

var listener = shortcuts.Listener()

pub fn press(event: KeyEvent) {
  move = @listener.press(in_latin(event), commands + alternatives) else return
  match move {
    :step(direction) => game.step(direction)
    :undo => game.undo()
    :start_over => game.start_over()
    :hint => game.ask_for_hint()
  }
}

// A key that types in another alphabet stands for the Latin letter in its place.
fn in_latin(event: KeyEvent) -> KeyEvent {
  is_latin = event.key.chars.all(typed => unicode.script(typed) is :latin | :common | :inherited)
  letter = event.code.strip_prefix("Key") else return event
  if is_latin { event } else { KeyEvent { ..event, key: letter.lower_ascii() } }
}
