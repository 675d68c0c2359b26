import json
import test_tabs { BrowserTab, css, wait }
import ./player {
  Milestone, battery, blank_tab, click_on_map, color_at, draw, figures, game_at, kept_text, key_1,
  key_77, map, open_game, open_two_tabs, open_with_clicks, press_all, report, seed_1, seed_77,
  send_and_skip, skip_to_report, text_of, times_asked,
}
import ./rules/helpers { long_legs }
import ./rules/logbook { Logbook }
import ./rules/route { Route, extended }
import ./rules/vector { Vector }

with test_tabs

test "if saving fails, the game plays on, and the browser asks just when there's work to lose" {
  set_time_limit(240s)
  milestone = each(Milestone.all)
  tab = game_at(milestone, can_save: false)
  tab.reload()
  expect times_asked(tab) == Int(milestone.has_work)
}

test "a move that couldn't be saved is kept with the next one that can" {
  set_time_limit(120s)
  tab = game_at(:line_drawn)
  tab.set_storage_full(true)
  draw(tab, [(302, 400)])
  tab.reload()
  expect times_asked(tab) == 1 and battery(tab) == "850 m left"
  send_and_skip(tab)
  tab.set_storage_full(false)
  tab.click("Plan sol 2")
  tab.reload()
  expect times_asked(tab) == 1 and text_of(tab, "#sol") == "Sol 2 of 2"
}

// The page's words, and the map's colors along the first sol's line and the second's.
fn appearance(tab: BrowserTab) -> (Text, List<test_tabs.TestColor>) {
  words = text_of(tab, ".orders, .console")
  (words, List.filled_by(24, index => color_at(tab, 110 + 8 * index, 400)))
}

test "a reload shows the try as it was left, and the browser doesn't ask" {
  set_time_limit(240s)
  tab = game_at(each(Milestone.all))
  tab.hover(css("h1"))
  wait(1s)
  before = appearance(tab)
  tab.reload()
  wait(250ms)
  expect appearance(tab) == before and times_asked(tab) == 0
}

test "Undo, Redo, Clear and a line that's drawn by the keys are kept too" {
  set_time_limit(240s)
  tab = game_at(:line_drawn)
  draw(tab, [(302, 400)])
  (keys, meters) =
    each(("ctrl+z", 850), ("ctrl+z ctrl+z ctrl+shift+z", 850), ("c", 950), ("right enter", 730))

  for key in keys.words() { tab.press_in(map, key) }
  tab.reload()
  expect battery(tab) == "{meters} m left" and times_asked(tab) == 0
}

test "a line outlasts any number of reloads, and a reload during the wait leads to its stars" {
  set_time_limit(120s)
  tab = open_with_clicks([(600, 220), (842, 330)])
  for _ in 0..6 {
    tab.reload()
    expect figures(tab) == "281 | 18 | 1" and battery(tab) == "155 m left"
  }

  tab.click("Send to Mars")
  tab.reload()
  wait(12s)
  expect report(tab) == "Sol 1 · Yours was rover 272 | Mission complete"
  expect tab.is_visible("Mission 1, First Tracks: 3 stars") and times_asked(tab) == 0
}

test "a reload doesn't bring back a lost rover" {
  set_time_limit(120s)
  tab = open_game()
  draw(tab, [(690, 440)])
  send_and_skip(tab)
  tab.reload()
  draw(tab, [(100, 100)])
  expect report(tab) == "Sol 1 · Yours was rover 127 | Stuck for good"
  expect figures(tab) == "0 | 70 | 230" and tab.is_disabled("Undo")
  tab.click("Try again")
  expect text_of(tab, "#sol") == "Sol 1 of 2" and battery(tab) == "950 m left"
  expect not tab.address().ends_with("seed=1")

  // Only "Abandon" forgets a try.
  tab.visit(seed_1)
  expect tab.is_visible("Stuck for good")
}

test "Abandon forgets the try, and a second one on its seed earns stars" {
  set_time_limit(120s)
  tab = open_game(address: seed_77)
  draw(tab, [(600, 220)])
  send_and_skip(tab)
  tab.click("Mission 2, Eye of the Needle: 0 stars")
  tab.click("Abandon")
  tab.visit(seed_77)
  expect text_of(tab, "#sol") == "Sol 1 of 2" and battery(tab) == "950 m left"
  click_on_map(tab, [(600, 220), (842, 330)])
  send_and_skip(tab)
  expect tab.is_visible("Mission 1, First Tracks: 3 stars")
}

test "a kept try that has ended gives its stars, if they weren't saved with it" {
  set_time_limit(120s)
  tab = open_with_clicks([(600, 220), (842, 330)])
  send_and_skip(tab)
  tab.store(:local, "progress", none)
  tab.reload()
  expect tab.is_visible("Mission 1, First Tracks: 3 stars")
}

test "a kept try that can't be read starts over, and costs no stars and no other try" {
  set_time_limit(240s)
  tab = game_at(:line_drawn)
  tab.store(:local, "progress", `{"stars_by_mission":{"wall":2}}`)
  tab.visit(seed_77)
  draw(tab, [(600, 220)])
  tab.click("Send to Mars")
  text = kept_text(tab)
  tab.store(
    :local,
    key_77,
    each(text.first_bytes(500), text.replace(`"x":100`, `"x":300`)),
    is_heard: false,
  )
  tab.reload()
  expect text_of(tab, "#sol") == "Sol 1 of 2" and battery(tab) == "950 m left"
  draw(tab, [(302, 400)])
  tab.reload()
  expect battery(tab) == "750 m left" and tab.is_visible("Mission 3, Nose to the Wall: 2 stars")
  tab.visit(seed_1)
  expect battery(tab) == "850 m left"
}

test "once one tab has sent a plan, another shows it, and can't send a different one" {
  set_time_limit(120s)
  (first, second) = open_two_tabs()
  draw(first, [(600, 220)])
  expect battery(second) == "420 m left"
  first.click("Send to Mars")
  second.press_in(map, "right")
  press_all(second, "enter ctrl+enter")
  expect text_of(second, "#phase") == "Your plan is on its way to Mars"
  wait(12s)
  for tab in [first, second, first, second] {
    expect report(tab) == "Sol 1 · Yours was rover 272 | Parked for the night"
    expect figures(tab) == "0 | 300 | 0"
    tab.reload()
  }

  // The second sol's wait starts from its beginning, in the tab that didn't send it too.
  second.click("Plan sol 2")
  draw(first, [(842, 330)])
  first.click("Send to Mars")
  expect text_of(second, "#phase") == "Your plan is on its way to Mars"
}

test "two tabs take turns at a line, and neither undoes the other's stroke" {
  set_time_limit(120s)
  (first, second) = open_two_tabs()
  draw(first, [(202, 400)])
  draw(second, [(302, 400)])
  expect battery(first) == "750 m left" and first.is_disabled("Undo")
  second.click("Undo")
  expect battery(first) == "850 m left"

  // A different try is no reason to forget anything.
  draw(open_game(), [(202, 400)])
  expect second.is_enabled("Redo")
}

test "a tab that hasn't heard of a sent plan can't change it, whatever it does next" {
  set_time_limit(240s)
  tab = open_game(address: seed_77)
  draw(tab, [(600, 220)])
  drawn = kept_text(tab)
  draw(tab, [(842, 330)])
  sent = drawn.replace(`"drawing"`, `"sent"`)
  tab.store(:local, key_77, sent, is_heard: false)
  for key in each("ctrl+enter", "ctrl+z", "c", "left enter").words() { tab.press_in(map, key) }

  expect tab.stored(:local, key_77) == sent and battery(tab) == "420 m left"
  skip_to_report(tab)
  expect report(tab) == "Sol 1 · Yours was rover 272 | Parked for the night"
}

test "a stroke that another tab saves at the moment of sending doesn't take the plan back" {
  set_time_limit(120s)
  tab = open_game(address: seed_77)
  draw(tab, [(600, 220)])
  late_stroke = tab.stored(:local, key_77)
  draw(tab, [(842, 330)])
  tab.click("Send to Mars")
  tab.store(:local, key_77, late_stroke)
  tab.reload()
  expect tab.is_visible("No going back now") and battery(tab) == "155 m left"
}

test "a try that one tab abandons isn't brought back by another, and gives way to a second try" {
  set_time_limit(120s)
  (first, second) = open_two_tabs()
  draw(first, [(600, 220)])
  first.click("Send to Mars")
  first.click("Mission 2, Eye of the Needle: 0 stars")
  first.click("Abandon")
  skip_to_report(second)
  first.visit(seed_77)
  expect second.is_visible("Parked for the night") and battery(first) == "950 m left"
  draw(first, [(202, 400)])
  expect battery(first) == "850 m left" and battery(second) == "850 m left"
}

test "a tab whose try has been forgotten asks before leaving, until a move keeps it again" {
  set_time_limit(120s)
  tab = game_at(:report_shown)
  tab.store(:local, key_1, none)
  has_moved = each(false, true)
  if has_moved { tab.click("Plan sol 2") }
  tab.reload()
  expect times_asked(tab) == Int(not has_moved)
  expect text_of(tab, "#sol") == "Sol {1 + Int(has_moved)} of 2"
}

test "a try that was kept with a line that's over the limit starts over, and costs no stars" {
  set_time_limit(120s)
  driven =
    extended(extended(Route([Vector(100.0, 400.0)]), Vector(950.0, 590.0)), Vector(10.0, 10.0))
  logbook = Logbook {
    earlier_lines: [],
    line: driven.waypoints[..191],
    legs: long_legs(10_000),
    stage: :drawing,
  }

  tab = blank_tab()
  tab.store(:local, key_77, json.encode(KeptTry {
    id: "old",
    turn: 1,
    is_under_way: true,
    logbook,
  }))

  tab.store(:local, "progress", `{"stars_by_mission":{"needle":2}}`)
  tab.visit("/")
  expect tab.is_visible("Mission 2, Eye of the Needle: 2 stars") and tab.address() != seed_77
  tab.visit(seed_77)
  expect text_of(tab, "#sol") == "Sol 1 of 2" and battery(tab) == "950 m left"
  draw(tab, [(202, 400)])
  tab.reload()
  expect battery(tab) == "850 m left"
}
