import test_tabs { css, wait }
import ./player {
  battery, color_at, draw, hint, kept_logbook, map, open_game, open_with_legs, pixels, point_at,
  too_long_move_hint,
}
import ./rules/sketch { Leg }

with test_tabs

test "a stroke uses the battery and shows on the map, but hovering doesn't" {
  tab = open_game()
  point_at(tab, 300, 100)
  expect battery(tab) == "950 m left" and tab.is_disabled("Undo") and tab.is_disabled("Clear")
  draw(tab, [(100, 298), (202, 300)])
  point_at(tab, 500, 500)
  wait(1s)
  expect battery(tab) == "750 m left" and color_at(tab, 100, 350).b > 180
  tab.click("Undo")
  wait(1s)
  expect color_at(tab, 100, 350).b < 80
}

test "a second finger doesn't draw, and an interrupted touch is taken back" {
  tab = open_game()
  tab.finger_down(map, pixels(tab, 202), pixels(tab, 400))
  tab.finger_down(map, 500.0, 100.0, finger: 2)
  tab.finger_move(map, 600.0, 100.0, finger: 2)
  tab.finger_up(finger: 2)
  tab.finger_move(map, pixels(tab, 252), pixels(tab, 400))
  expect battery(tab) == "800 m left"
  tab.cancel_touch()
  expect battery(tab) == "950 m left" and tab.is_disabled("Undo")
}

test "on a phone the map is turned, so that east is up for a finger and for the keys" {
  tab = open_game()
  tab.resize(390, 800)
  wait(1s)
  expect not tab.overflows_horizontally(css("html"))
  scale = tab.bounding_box(map).height / 960.0
  expect tab.color_at(map, 450.0 * scale, (960.0 - 690.0) * scale).g < 45
  tab.finger_down(map, 400.0 * scale, (960.0 - 202.5) * scale)
  tab.finger_up()
  expect battery(tab) == "850 m left"
  tab.click("Clear")

  // There isn't room to go this far west.
  for _ in 0..6 { tab.press_in(map, "up") }
  tab.press("enter")
  expect battery(tab) == "830 m left"
}

test "with an empty battery, neither the rest of a drag nor another stroke adds anything" {
  tab = open_game()
  draw(tab, [(902, 400), (900, 248), (500, 100)])
  expect hint(tab) == "The battery is empty. Undo, or send this much."
  draw(tab, [(100, 100), (200, 100)])
  expect hint(tab) == "The battery is empty. Undo, or send this much."
  tab.click("Undo")
  expect battery(tab) == "950 m left"
}

test "with battery to spare, no click, drag or key draws a 501st bend" {
  set_time_limit(120s)
  legs = List.filled(500, Leg { bend: Vector(200.0, 400.0) })
  tab = open_with_legs(legs)
  match each("click", "drag", "key") {
    "click" => draw(tab, [(302, 400)])
    "drag" => draw(tab, [(201, 400), (302, 400)])
    else => for key in ["right", "enter"] { tab.press_in(map, key) }
  }

  expect hint(tab) == too_long_move_hint
    and battery(tab) == "850 m left"
    and kept_logbook(tab).legs == legs
  tab.click("Undo")
  expect battery(tab) == "950 m left" and hint(tab).starts_with("Drag or click")
}
