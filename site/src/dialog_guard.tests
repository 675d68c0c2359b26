import test_tabs { BoundingBox, BrowserTab, css, role, wait }
import ./player { battery, draw, map, open_game, point_at, seed_77 }

with test_tabs

type Device = mouse | finger

// Presses whatever is at this point of the window.
fn press_at(tab: BrowserTab, device: Device, x: F64, y: F64) {
  target = css(if tab.count(css("dialog")) > 0 { "dialog" } else { "html" })
  corner = tab.bounding_box(target)
  if device == :finger {
    tab.finger_down(target, x - corner.x, y - corner.y)
    tab.finger_up()
  } else {
    tab.point_at(target, x - corner.x, y - corner.y)
    tab.pointer_down()
    tab.pointer_up()
  }
}

fn middle_of(tab: BrowserTab, target: Str) -> (F64, F64) {
  box = tab.bounding_box(target)
  (box.x + box.width / 2.0, box.y + box.height / 2.0)
}

// In this window, every dialog's buttons lie over the map.
fn open_large_game() -> BrowserTab {
  tab = open_game()
  tab.resize(1600, 1000)
  tab
}

// Each dialog's buttons, and what's behind the instructions, where a click outside closes them.
table WayOut | opener: Str                             | target: Str    | battery: Str {
  got_it     | "How to play"                           | "Got it"       | "850 m left"
  cancel     | "Mission 2, Eye of the Needle: 0 stars" | "Cancel"       | "850 m left"
  abandon    | "Mission 2, Eye of the Needle: 0 stars" | "Abandon"      | "1100 m left"
  over_send  | "How to play"                           | "Send to Mars" | "850 m left"
}

test "however a dialog is closed, a second press straight after it does nothing" {
  set_time_limit(240s)
  (way_out, device) = (each(WayOut.all), each(Device.all))
  tab = open_large_game()
  draw(tab, [(202, 400)])
  ground = tab.bounding_box(map)
  tab.click(way_out.opener)
  wait(1s)
  (x, y) = middle_of(tab, way_out.target)
  expect way_out == :over_send or ground.overlaps(BoundingBox { x, y, width: 1.0, height: 1.0 })
  press_at(tab, device, x, y)
  wait(250ms)
  press_at(tab, device, x + 3.0, y - 2.0)
  expect tab.count(css("dialog")) == 0 and not tab.is_visible("Skip ahead")
  expect battery(tab) == way_out.battery
}

test "after a dialog, a press elsewhere draws at once, and one in the same place a moment later" {
  set_time_limit(120s)
  tab = open_large_game()
  tab.click("How to play")
  (x, y) = middle_of(tab, "Got it")
  tab.click("Got it")
  if each(false, true) {
    draw(tab, [(202, 400)])
  } else {
    wait(750ms)
    press_at(tab, :mouse, x, y)
  }

  expect tab.is_enabled("Undo")
}

test "two quick clicks on the map both draw" {
  tab = open_game()
  for x in [202, 212] { draw(tab, [(x, 400)]) }
  expect battery(tab) == "840 m left"
  point_at(tab, 302, 400)
  tab.double_click(map)
  expect battery(tab) == "750 m left"
}

test "a double click on Got it only closes the instructions" {
  tab = open_game(address: seed_77)

  // In the larger window, the button lies over the map.
  (width, height) = each((1280, 800), (1600, 1000))
  tab.resize(width, height)
  tab.click("How to play")
  tab.double_click("Got it")
  expect tab.count(role(:dialog)) == 0 and battery(tab) == "950 m left" and tab.is_disabled("Undo")
}
