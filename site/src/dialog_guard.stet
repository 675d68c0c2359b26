// The first half of a double click closes a dialog, and the second would land on whatever was
// behind it. This keeps that from the whole page. Browsers don't count presses, so it goes by their
// time and place.
import browser
import ./rules/vector { Vector }

const double_click_time = 500ms
const double_click_pixels = 32.0

// Where a dialog has just been pressed, in the window's pixels.
var guarded: Vector? = none
var is_press_stray = false

pub fn listen() {
  window.on_pointerdown(event => screen_press(event), capture: true)
  window.on_click(event => screen_click(event), capture: true)
}

action guard(place: Vector) {
  restart if running

  @guarded = place
  await sleep(double_click_time)
  @guarded = none
}

fn screen_press(event: browser.PointerEvent) {
  place = Vector(event.client_x, event.client_y)
  is_on_dialog = event.target?.as<Element>()?.closest("dialog") is not none
  is_near = @guarded is some(first) and place.distance_to(first) <= double_click_pixels
  @is_press_stray = is_near and not is_on_dialog
  if @is_press_stray { event.stop_propagation() }
  if is_on_dialog { guard(place) }
}

// A click that comes from a key has a detail of 0.
fn screen_click(event: browser.PointerEvent) {
  if @is_press_stray and event.detail > 0 { event.stop_propagation() }
}
