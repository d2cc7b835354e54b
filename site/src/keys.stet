// Playing from the keyboard.
import widgets/shortcuts { Command }
import ./controls
import ./rules/oven { Move }
import ./trays
import ./words { move_name }

pub type Action = play(Move) | undo

pub const commands: List<Command<Action>> = [
  Command { id: :play(:load_left), label: move_name(:load_left), keys: "left" },
  Command { id: :play(:load_right), label: move_name(:load_right), keys: "right" },
  Command { id: :play(:lever), label: move_name(:lever), keys: "up" },
  Command { id: :play(:pull), label: move_name(:pull), keys: "down" },
  Command { id: :undo, label: "Undo, during a delivery", keys: "z" },
]

var listener = shortcuts.Listener()

pub fn press(event: KeyEvent) {
  chosen = @listener.press(event, commands) else return

  // Every move counts, so a key that's held a little too long mustn't make two.
  if event.repeat { return }
  match chosen {
    :play(move) => controls.play(move)
    :undo => if trays.status != :delivered { trays.undo() }
  }
}
