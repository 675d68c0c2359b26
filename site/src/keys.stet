// The keyboard, with which the whole game can be played.
import widgets/shortcuts { Command }
import ./drawing
import ./radio
import ./rules/vector { Vector }

pub type Action = undo | redo | clear | rehearse | send

pub const commands: List<Command<Action>> = [
  Command { id: Action.undo, label: "Undo", keys: "mod+z" },
  Command { id: Action.redo, label: "Redo", keys: "mod+shift+z" },
  Command { id: Action.clear, label: "Clear the line", keys: "c" },
  Command { id: Action.rehearse, label: "Rehearse", keys: "r" },
  Command { id: Action.send, label: "Send to Mars", keys: "mod+enter" },
]

var listener = shortcuts.Listener()

pub fn run_shortcut(event: KeyEvent) {
  chosen = @listener.press(event, commands) else return
  match chosen {
    :undo => drawing.undo_stroke()
    :redo => drawing.redo_stroke()
    :clear => drawing.clear()
    :rehearse => drawing.rehearse()
    :send => radio.send()
  }
}

// Handles a key that's pressed on the map. `down` is the map's direction that points down the
// screen.
pub fn steer(event: KeyEvent, down: Vector) {
  if event.ctrl or event.meta or event.alt { return }
  step = down * if event.shift { 5.0 } else { 20.0 }
  match event.key {
    "ArrowDown" => drawing.nudge_cursor(step)
    "ArrowUp" => drawing.nudge_cursor(-step)
    "ArrowLeft" => drawing.nudge_cursor(step.turned_right())
    "ArrowRight" => drawing.nudge_cursor(-step.turned_right())
    "Enter" | " " => drawing.draw_to_cursor()
    else => return
  }

  event.prevent_default()
}
