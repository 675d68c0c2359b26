// A move can take longer than a held key takes to repeat, and the browser deals with the keys that
// are waiting before it paints. So a repeat reaches no handler unless it came after the last key's
// move was painted.
import browser

// This is on the clock that stamps events, and is none while a key is waiting to be painted.
var painted_at: F64? = 0.0

pub fn listen() { window.on_keydown(event => screen_key(event), capture: true) }

fn screen_key(event: KeyboardEvent) {
  is_behind = if @painted_at is some(time) { event.time_stamp < time } else { true }
  if event.repeat and is_behind {
    event.prevent_default()
    event.stop_propagation()
  } else {
    @painted_at = none
  }
}

task catch_up {
  run while @painted_at is none

  _ = await Window.next_frame()
  @painted_at = window.performance.now()
}
