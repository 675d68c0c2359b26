import test_tabs { BrowserTab, css, wait }
import ./player {
  Milestone, battery, click_on_map, color_at, draw, figures, game_at, open_game, report,
  send_and_skip, skip_to_report, text_of, times_asked,
}

with test_tabs

const seed_77 = "/?mission=first_tracks&seed=77"

fn real_rover_after(tab: BrowserTab, places: [(Int, Int)]) -> Text {
  draw(tab, places)
  send_and_skip(tab)
  text_of(tab, "#report h3")
}

test "the address brings back the same real rover, whatever is drawn" {
  set_time_limit(120s)
  tab = open_game(address: "/")
  real = real_rover_after(tab, [(200, 400)])
  friend = test_tabs.open_tab(tab.address(), browser: "friend")
  friend.set_frame_rate(4)
  expect real_rover_after(friend, [(100, 250)]) == real
  tab.visit("/?seed=2")
  expect real_rover_after(tab, [(200, 400)]) != real
}

test "a mangled address starts the first mission, with a new seed" {
  tab = open_game(address: "/?mission=venus&seed=-5")
  expect tab.address().strip_prefix("/?mission=first_tracks&seed=")?.parse_digits(10) is not none
}

test "if saving fails, the game plays on, and the browser asks just when there's work to lose" {
  set_time_limit(240s)
  milestone = each(Milestone.all)
  tab = game_at(milestone, can_save: false)
  tab.reload()
  expect times_asked(tab) == Int(milestone.has_work)
}

test "a move that couldn't be saved is kept with the next one that can" {
  set_time_limit(120s)
  tab = game_at(:line_drawn)
  tab.set_storage_full(true)
  draw(tab, [(302, 400)])
  tab.reload()
  expect times_asked(tab) == 1 and battery(tab) == "850 m left"
  send_and_skip(tab)
  tab.set_storage_full(false)
  tab.click("Plan sol 2")
  tab.reload()
  expect times_asked(tab) == 1 and text_of(tab, "#sol") == "Sol 2 of 2"
}

// The page's words, and the map's colors along the first sol's line and the second's.
fn appearance(tab: BrowserTab) -> (Text, List<test_tabs.TestColor>) {
  words = text_of(tab, ".orders, .console")
  (words, List.filled_by(24, index => color_at(tab, 110 + 8 * index, 400)))
}

test "a reload shows the try as it was left, and the browser doesn't ask" {
  set_time_limit(240s)
  tab = game_at(each(Milestone.all))
  tab.hover(css("h1"))
  wait(1s)
  before = appearance(tab)
  tab.reload()
  wait(250ms)
  expect appearance(tab) == before and times_asked(tab) == 0
}

test "Undo, Redo, Clear and a line that's drawn by the keys are kept too" {
  set_time_limit(240s)
  tab = game_at(:line_drawn)
  draw(tab, [(302, 400)])
  (keys, meters) =
    each(("ctrl+z", 850), ("ctrl+z ctrl+z ctrl+shift+z", 850), ("c", 950), ("right enter", 730))

  for key in keys.words() { tab.press_in(player.map, key) }
  tab.reload()
  expect battery(tab) == "{meters} m left" and times_asked(tab) == 0
}

test "a line outlasts any number of reloads, and a reload during the wait leads to its stars" {
  set_time_limit(120s)
  tab = open_game(address: seed_77)
  click_on_map(tab, [(600, 220), (842, 330)])
  for _ in 0..6 {
    tab.reload()
    expect figures(tab) == "281 | 18 | 1" and battery(tab) == "155 m left"
  }

  tab.click("Send to Mars")
  tab.reload()
  wait(12s)
  expect report(tab) == "Sol 1 · Yours was rover 272 | Mission complete"
  expect tab.is_visible("Mission 1, First Tracks: 3 stars") and times_asked(tab) == 0
}

test "a reload doesn't bring back a lost rover" {
  set_time_limit(120s)
  tab = open_game()
  draw(tab, [(690, 440)])
  send_and_skip(tab)
  tab.reload()
  draw(tab, [(100, 100)])
  expect report(tab) == "Sol 1 · Yours was rover 127 | Stuck for good"
  expect figures(tab) == "0 | 70 | 230" and tab.is_disabled("Undo")
  tab.click("Try again")
  expect text_of(tab, "#sol") == "Sol 1 of 2" and battery(tab) == "950 m left"
  expect not tab.address().ends_with("seed=1")

  // Only "Abandon" forgets a try.
  tab.visit("/?mission=first_tracks&seed=1")
  expect tab.is_visible("Stuck for good")
}

test "Abandon forgets the try, and a second one on its seed earns stars" {
  set_time_limit(120s)
  tab = open_game(address: seed_77)
  draw(tab, [(600, 220)])
  send_and_skip(tab)
  tab.click("Mission 2, Eye of the Needle: 0 stars")
  tab.click("Abandon")
  tab.visit(seed_77)
  expect text_of(tab, "#sol") == "Sol 1 of 2" and battery(tab) == "950 m left"
  click_on_map(tab, [(600, 220), (842, 330)])
  send_and_skip(tab)
  expect tab.is_visible("Mission 1, First Tracks: 3 stars")
}

test "a kept try that has ended gives its stars, if they weren't saved with it" {
  set_time_limit(120s)
  tab = open_game(address: seed_77)
  click_on_map(tab, [(600, 220), (842, 330)])
  send_and_skip(tab)
  tab.store(:local, "progress", none)
  tab.reload()
  expect tab.is_visible("Mission 1, First Tracks: 3 stars")
}

test "a kept try that can't be read starts over, and costs no stars and no other try" {
  set_time_limit(240s)
  tab = game_at(:line_drawn)
  tab.store(:local, "progress", `{"stars_by_mission":{"wall":2}}`)
  tab.visit(seed_77)
  draw(tab, [(600, 220)])
  tab.click("Send to Mars")
  key = "try/first_tracks/77"
  text = tab.stored(:local, key) else panic("the try wasn't kept")
  tab.store(
    :local,
    key,
    each(text.first_bytes(500), text.replace(`"x":100`, `"x":300`)),
    is_heard: false,
  )
  tab.reload()
  expect text_of(tab, "#sol") == "Sol 1 of 2" and battery(tab) == "950 m left"
  draw(tab, [(302, 400)])
  tab.reload()
  expect battery(tab) == "750 m left" and tab.is_visible("Mission 3, Nose to the Wall: 2 stars")
  tab.visit("/?mission=first_tracks&seed=1")
  expect battery(tab) == "850 m left"
}
