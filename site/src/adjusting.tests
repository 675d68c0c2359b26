import test_tabs { BrowserTab, css, role, wait }
import ./player {
  battery, click_on_map, color_at, draw, figures, has_handle, hint, is_adjusting, kept_logbook, map,
  open_at_the_needle, open_game, open_two_tabs, open_with_clicks, open_with_legs, pixels, point_at,
  report, seed_77, send_and_skip, skip_to_report, times_asked, too_long_move_hint,
}
import ./rules/helpers { long_legs }

with test_tabs

fn hint_at(tab: BrowserTab, x: Int, y: Int) -> Text {
  draw(tab, [(x, y)])
  hint(tab)
}

test "the line, the cloud and the figures follow a bend as it's dragged, and one Undo puts it back" {
  set_time_limit(120s)
  tab = open_at_the_needle()
  expect figures(tab) == "108 | 96 | 96"
  tab.click("Adjust")
  expect hint(tab) == "Bend 4 of 4: 2 stuck on the way here" and tab.is_focused(map)
  expect hint_at(tab, 760, 306) == "Bend 3 of 4: 93 stuck on the way here"
  expect tab.texts(role(:status)).has("Bend 3 of 4: 93 stuck on the way here")
  expect hint_at(tab, 560, 310) == "Bend 2 of 4: 1 stuck on the way here"
  expect hint_at(tab, 420, 220) == "Bend 1 of 4: 0 stuck on the way here"

  tab.pointer_down()
  for (x, y) in [(440, 280), (470, 350)] { point_at(tab, x, y) }
  wait(250ms)
  expect figures(tab) == "222 | 3 | 75" and battery(tab) == "215 m left"
  expect hint(tab) == "Bend 1 of 4: 42 stuck on the way here"
  expect has_handle(tab, 470, 350) and not has_handle(tab, 420, 220)
  expect [850, 854, 858, 862].any(x => color_at(tab, x, 215).b > 230)
  tab.pointer_up()
  expect hint_at(tab, 560, 310) == "Bend 2 of 4: 2 stuck on the way here"
  expect hint_at(tab, 760, 306) == "Bend 3 of 4: 30 stuck on the way here"
  expect hint_at(tab, 862, 208) == "Bend 4 of 4: 1 stuck on the way here"

  tab.click("Undo")
  expect figures(tab) == "108 | 96 | 96" and battery(tab) == "245 m left"
  tab.click("Redo")
  expect figures(tab) == "222 | 3 | 75"
}

test "a drag from the line adds a bend, which Remove takes out again, and a click adds none" {
  set_time_limit(120s)
  tab = open_at_the_needle()
  tab.click("Adjust")
  click_on_map(tab, [(490, 265), (200, 500)])
  draw(tab, [(200, 500), (420, 220), (300, 300)])
  expect figures(tab) == "108 | 96 | 96" and hint(tab) == "Bend 4 of 4: 2 stuck on the way here"
  draw(tab, [(490, 265), (485, 300), (480, 410)])
  expect hint(tab) == "Bend 2 of 5: 0 stuck on the way here"
  expect figures(tab) == "300 | 0 | 0" and battery(tab) == "85 m left"
  tab.click("Remove")
  expect figures(tab) == "108 | 96 | 96" and hint(tab) == "Bend 1 of 4: 0 stuck on the way here"
  tab.click("Undo")
  send_and_skip(tab)
  expect report(tab) == "Sol 1 · Yours was rover 246 | Mission complete"
  expect tab.is_visible("Mission 2, Eye of the Needle: 3 stars")
}

test "bends beyond the battery's reach outlast a reload, and come back when a leg is shortened" {
  set_time_limit(120s)
  tab = open_with_clicks([(600, 220), (842, 330)])
  tab.click("Adjust")
  draw(tab, [(600, 220), (600, 20)])
  expect battery(tab) == "Empty" and figures(tab) == "0 | 264 | 36"
  expect hint(tab) == "Bend 1 of 2: 36 stuck on the way here. 65 m is out of reach."
  tab.reload()
  expect not is_adjusting(tab) and times_asked(tab) == 0
  tab.click("Adjust")
  draw(tab, [(600, 20), (600, 220)])
  expect figures(tab) == "281 | 18 | 1" and battery(tab) == "155 m left"
}

test "a drag's corner stays where it was drawn, however often an earlier bend is moved" {
  set_time_limit(240s)
  tab = open_game(address: seed_77)
  draw(tab, [(202, 400), (402, 400), (400, 218)])
  expect battery(tab) == "470 m left"
  tab.click("Adjust")
  wait(3s)
  expect hint(tab).starts_with("Bend 6 of 6")
  for (x, y) in [(202, 400), (280, 400), (360, 400), (400, 360), (400, 280), (400, 218)] {
    expect has_handle(tab, x, y)
  }

  draw(tab, [(202, 400), (200, 340)])
  for _ in 0..20 {
    draw(tab, [(200, 340), (202, 400)])
    draw(tab, [(202, 400), (200, 340)])
  }

  line = kept_logbook(tab).line
  expect line.any(place => place.distance_to(Vector(200.0, 340.0)) <= 5.0)
  expect line.any(place => place.distance_to(Vector(400.0, 400.0)) <= 5.0)
}

test "a sent plan can't be adjusted in any tab, and the next sol starts by drawing" {
  set_time_limit(120s)
  (tab, second) = open_two_tabs()
  expect tab.is_disabled("Adjust") and tab.is_disabled("Remove")
  draw(tab, [(600, 220)])
  for either in [tab, second] { either.click("Adjust") }
  expect is_adjusting(tab) and is_adjusting(second)
  tab.click("Send to Mars")
  for either in [tab, second] {
    for key in ["a", "left", "delete"] { either.press_in(map, key) }
    expect not is_adjusting(either)
      and either.is_disabled("Adjust")
      and either.is_disabled("Remove")
    expect battery(either) == "420 m left"
  }

  skip_to_report(tab)
  tab.click("Plan sol 2")
  draw(tab, [(760, 330)])
  tab.hover(css("h1"))
  wait(2s)
  old_track = List.filled_by(20, y => color_at(tab, 300, 318 + y))
  expect battery(tab) == "760 m left"
  tab.click("Adjust")
  expect hint(tab).starts_with("Bend 1 of 1")
  draw(tab, [(760, 330), (842, 330)])
  wait(1s)
  expect figures(tab) == "300 | 0 | 0" and battery(tab) == "685 m left"
  expect List.filled_by(20, y => color_at(tab, 300, 318 + y)) == old_track
  send_and_skip(tab)
  expect report(tab) == "Sol 2 · Yours was rover 82 | Mission complete"
}

test "two tabs take turns at adjusting, and both go on doing so" {
  set_time_limit(120s)
  (first, second) = open_two_tabs()
  click_on_map(first, [(202, 400), (302, 400)])
  for tab in [first, second] { tab.click("Adjust") }

  // This changes the bends, and not the line.
  draw(first, [(150, 400), (162, 400)])
  expect hint(second).starts_with("Bend 2 of 3") and battery(second) == "750 m left"

  // The second tab takes away the very bend that the first is dragging.
  draw(second, [(302, 400)])
  point_at(first, 302, 400)
  first.pointer_down()
  point_at(first, 402, 400)
  second.click("Remove")
  point_at(first, 502, 400)
  first.pointer_up()
  for tab in [first, second] {
    expect hint(tab).starts_with("Bend 2 of 2") and battery(tab) == "850 m left"
  }
}

test "a press takes hold within 20 pixels, and moves nothing until it has traveled 4" {
  set_time_limit(120s)
  tab = open_game()
  click_on_map(tab, [(302, 400), (300, 198)])
  tab.resize(each(1280, 700), 600)
  tab.click("Adjust")
  (x, y) = (pixels(tab, 302), pixels(tab, 400))
  (below, travel, bend, is_moved) =
    each((21.5, 30.0, 2, false), (19.5, 3.5, 1, false), (19.5, 4.5, 1, true))

  tab.point_at(map, x, y + below)
  tab.pointer_down()
  tab.point_at(map, x + travel, y + below)
  tab.point_at(map, x, y + below)
  tab.pointer_up()
  expect hint(tab).starts_with("Bend {bend} of 2") and (battery(tab) != "550 m left") == is_moved
  tab.click("Undo")
  expect battery(tab) == if is_moved { "550 m left" } else { "750 m left" }
}

test "a second finger doesn't adjust, and an interrupted touch is undone" {
  tab = open_game()
  click_on_map(tab, [(202, 400), (402, 400)])
  tab.click("Adjust")
  tab.finger_down(map, pixels(tab, 300), pixels(tab, 400))
  tab.finger_down(map, pixels(tab, 402), pixels(tab, 400), finger: 2)
  tab.finger_move(map, pixels(tab, 802), pixels(tab, 400), finger: 2)
  tab.finger_up(finger: 2)
  expect battery(tab) == "650 m left"
  tab.finger_move(map, pixels(tab, 502), pixels(tab, 400))
  expect battery(tab) == "455 m left" and hint(tab).starts_with("Bend 2 of 3")
  tab.cancel_touch()
  expect battery(tab) == "650 m left" and hint(tab).starts_with("Bend 2 of 2")
  tab.click("Redo")
  expect battery(tab) == "455 m left"
}

test "Adjust goes off with the line, and stays off when the line comes back" {
  set_time_limit(120s)
  tab = open_game()
  draw(tab, [(202, 400)])
  tab.click("Adjust")
  tab.click(each("Remove", "Clear", "Undo"))
  expect not is_adjusting(tab) and tab.is_disabled("Adjust") and battery(tab) == "950 m left"
  tab.click(if tab.is_enabled("Redo") { "Redo" } else { "Undo" })
  draw(tab, [(302, 400)])
  expect not is_adjusting(tab) and battery(tab) == "750 m left"
}

test "the only bend can be dragged onto the rover, and out again" {
  tab = open_game()
  draw(tab, [(202, 400)])
  tab.click("Adjust")
  draw(tab, [(202, 400), (101, 400)])
  expect battery(tab) == "950 m left"
    and tab.is_disabled("Send to Mars")
    and tab.is_enabled("Clear")
  draw(tab, [(101, 400), (48, 400)])
  expect battery(tab) == "900 m left"
}

test "a drag that would go over 10,000 m leaves the line where it last fitted" {
  set_time_limit(120s)
  tab = open_with_legs(long_legs(9))
  expect figures(tab) == "0 | 266 | 34" and hint(tab).ends_with(" 8720 m is out of reach.")
  tab.click("Adjust")
  point_at(tab, 480, 300)
  tab.pointer_down()
  has_fitted = each(false, true)
  if has_fitted { point_at(tab, 500, 200) }
  point_at(tab, 950, 10)
  tab.pointer_up()
  expect hint(tab) == too_long_move_hint and figures(tab) == "0 | 266 | 34"
  if has_fitted {
    expect kept_logbook(tab).legs.any(leg => leg.bend.distance_to(Vector(500.0, 200.0)) < 1.0)
    tab.click("Undo")
  }

  expect kept_logbook(tab).legs == long_legs(9)
  tab.click("Undo")
  expect battery(tab) == "950 m left"
}
