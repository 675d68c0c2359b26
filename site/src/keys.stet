// The keyboard, with which the whole game can be played.
import widgets/shortcuts { Command }
import ./adjusting
import ./cursor
import ./drawing
import ./edits
import ./radio
import ./rehearsal
import ./rules/vector { Vector }
import ./sharing

pub type Action =
  | undo
  | redo
  | clear
  | rehearse
  | send
  | adjust
  | previous_bend
  | next_bend
  | remove_bend
  | copy_link

pub const commands: List<Command<Action>> = [
  Command { id: Action.undo, label: "Undo", keys: "mod+z" },
  Command { id: Action.redo, label: "Redo", keys: "mod+shift+z" },
  Command { id: Action.clear, label: "Clear the line", keys: "c" },
  Command { id: Action.rehearse, label: "Rehearse", keys: "r" },
  Command { id: Action.send, label: "Send to Mars", keys: "mod+enter" },
  Command { id: Action.adjust, label: "Adjust, or draw again", keys: "a" },
  Command { id: Action.previous_bend, label: "Choose the previous bend", keys: "," },
  Command { id: Action.next_bend, label: "Choose the next bend", keys: "." },
  Command { id: Action.remove_bend, label: "Remove the chosen bend", keys: "delete" },
  Command { id: Action.copy_link, label: "Copy link", keys: "l" },
]

// The instructions' list has one key for each command.
const with_second_keys =
  commands + [Command { id: Action.remove_bend, label: "", keys: "backspace" }]

var listener = shortcuts.Listener()

pub fn run_shortcut(event: KeyEvent) {
  chosen = @listener.press(event, with_second_keys) else return
  match chosen {
    :undo => edits.undo()
    :redo => edits.redo()
    :clear => edits.clear()
    :rehearse => rehearsal.start_over()
    :send => radio.send()
    :adjust => if not event.repeat { adjusting.toggle() }
    :previous_bend => adjusting.choose_along(-1)
    :next_bend => adjusting.choose_along(1)
    :remove_bend => adjusting.remove()
    :copy_link => if not event.repeat { sharing.copy_link() }
  }
}

// Handles a key that's pressed on the map. `down` is the map's direction that points down the
// screen.
pub fn steer(event: KeyEvent, down: Vector) {
  if event.ctrl or event.meta or event.alt { return }
  step = down * if event.shift { 5.0 } else { 20.0 }
  match event.key {
    "ArrowDown" => nudge(step)
    "ArrowUp" => nudge(-step)
    "ArrowLeft" => nudge(step.turned_right())
    "ArrowRight" => nudge(-step.turned_right())
    "Enter" | " " => if adjusting.is_on {
      adjusting.add_halfway()
    } else {
      drawing.draw_to_cursor()
    }
    else => return
  }

  event.prevent_default()
}

fn nudge(step: Vector) {
  if adjusting.is_on { adjusting.nudge(step) } else { cursor.nudge(step) }
}
