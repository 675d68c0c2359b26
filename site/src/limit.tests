// The limit on a line: 500 bends and 10,000 m.
import json
import test_tabs { BrowserTab, css }
import ./player {
  battery, blank_tab, draw, figures, hint, kept_logbook, key_77, map, open_as_friend, open_game,
  point_at, seed_77, text_of,
}
import ./rules/helpers { to_and_fro }
import ./rules/link { made_up }
import ./rules/logbook { Logbook }
import ./rules/route { Route, extended }
import ./rules/sketch { Leg }
import ./rules/vector { Vector }
import ./shelf { KeptTry }

with test_tabs

const link_hint = "The link's line is too long: 500 bends and 10,000 m at most."
const move_hint = "That would make the line too long: 500 bends and 10,000 m at most."

fn across(count: Int) -> List<Leg> { to_and_fro(count, Vector(950.0, 590.0), Vector(10.0, 10.0)) }

fn short(count: Int) -> List<Leg> {
  to_and_fro(count, Vector(200.0, 400.0), Vector(215.0, 400.0))
}

fn open_link(legs: [Leg]) -> BrowserTab { open_game(address: "{seed_77}#line={made_up(legs)}") }

test "a link's line that's over the limit changes nothing, and the hint says that it's too long" {
  set_time_limit(120s)
  tab = open_link(each(across(10), across(10_000), short(501)))
  expect hint(tab) == link_hint and battery(tab) == "950 m left" and tab.address() == seed_77
  expect tab.is_disabled("Undo") and tab.stored_keys(:local) == []
}

test "a try that was kept with a line that's over the limit starts over, and costs no stars" {
  set_time_limit(120s)
  driven =
    extended(extended(Route([Vector(100.0, 400.0)]), Vector(950.0, 590.0)), Vector(10.0, 10.0))
  logbook = Logbook {
    earlier_lines: [],
    line: driven.waypoints[..191],
    legs: across(10_000),
    stage: :drawing,
  }

  tab = blank_tab()
  tab.store(:local, key_77, json.encode(KeptTry {
    id: "old",
    turn: 1,
    is_under_way: true,
    logbook,
  }))

  tab.store(:local, "progress", `{"stars_by_mission":{"needle":2}}`)
  tab.visit("/")
  expect tab.is_visible("Mission 2, Eye of the Needle: 2 stars") and tab.address() != seed_77
  tab.visit(seed_77)
  expect text_of(tab, "#sol") == "Sol 1 of 2" and battery(tab) == "950 m left"
  draw(tab, [(202, 400)])
  tab.reload()
  expect battery(tab) == "850 m left"
}

test "a drag that would go over 10,000 m leaves the line where it last fitted" {
  set_time_limit(120s)
  tab = open_link(across(9))
  expect figures(tab) == "0 | 266 | 34" and hint(tab).ends_with(" 8720 m is out of reach.")
  tab.click("Adjust")
  point_at(tab, 480, 300)
  tab.pointer_down()
  has_fitted = each(false, true)
  if has_fitted { point_at(tab, 500, 200) }
  point_at(tab, 950, 10)
  tab.pointer_up()
  expect hint(tab) == move_hint and figures(tab) == "0 | 266 | 34"
  if has_fitted {
    expect kept_logbook(tab).legs.any(leg => leg.bend.distance_to(Vector(500.0, 200.0)) < 1.0)
    tab.click("Undo")
  }

  expect kept_logbook(tab).legs == across(9)
  tab.click("Undo")
  expect battery(tab) == "950 m left"
}

test "a line of 500 bends takes no more, and arrives whole by its link" {
  set_time_limit(120s)
  tab = open_link(short(500))
  expect figures(tab) == "0 | 300 | 0" and hint(tab).ends_with(" 6635 m is out of reach.")
  tab.click("Adjust")
  tab.press("enter")
  expect hint(tab) == move_hint and kept_logbook(tab).legs == short(500)
  tab.click("Undo")
  expect battery(tab) == "950 m left"
  for button in ["Redo", "Copy link"] { tab.click(button) }
  (_, some(code)) = (tab.copied() else "").cut_text("#line=") else panic("no line was copied")
  friend = open_as_friend("{seed_77}#line={code}")
  expect kept_logbook(friend).legs == short(500)
}

test "with battery to spare, no click, drag or key draws a 501st bend" {
  set_time_limit(120s)
  legs = List.filled(500, Leg { bend: Vector(200.0, 400.0) })
  tab = open_link(legs)
  match each("click", "drag", "key") {
    "click" => draw(tab, [(302, 400)])
    "drag" => draw(tab, [(201, 400), (302, 400)])
    else => for key in ["right", "enter"] { tab.press_in(map, key) }
  }

  expect hint(tab) == move_hint and battery(tab) == "850 m left" and kept_logbook(tab).legs == legs
  tab.click("Undo")
  expect battery(tab) == "950 m left" and hint(tab).starts_with("Drag or click")
}

test "the map doesn't move for the hints about the limit" {
  set_time_limit(120s)
  tab = open_link(short(500))
  (width, height) = each((640, 481), (545, 256), (320, 568))
  tab.resize(width, height)
  tab.press_in(map, "l")
  room = tab.bounding_box(css(".hints")).height
  for key in ["a", "enter"] { tab.press_in(map, key) }
  expect hint(tab) == move_hint and tab.bounding_box(css(".hints")).height == room
  tab.visit("{seed_77}#line={made_up(short(501))}")
  expect hint(tab) == link_hint and tab.bounding_box(css(".hints")).height == room
  expect kept_logbook(tab).legs == short(500)
}
