import test_tabs { BrowserTab }
import ./player {
  battery, figures, hint, key_77, map, open_game, report, seed_77, skip_to_report, text_of,
  times_asked,
}
import ./rules/helpers { click }
import ./rules/route { Route, extended }
import ./rules/vector { Vector }

with test_tabs

fn address(seed: Int) -> Text { "/?mission=first_tracks&seed={seed}" }

fn play(tab: BrowserTab, seed: Int) {
  tab.visit(address(seed))
  tab.press_in(map, "right")
  tab.press("enter")
}

fn kept_seeds(tab: BrowserTab) -> List<Int> {
  tab.stored_keys(:local)
    .filter_map(key => TryName.from_key(key))
    .map(name => Int(name.seed))
    .sorted()
}

test "the ten most recently played are kept, and one that can't be read is the first to go" {
  set_time_limit(240s)
  tab = open_game()
  for seed in [1, 2, 3, 4, 5, 6, 7, 8, 9, 10, 1] { play(tab, seed) }
  tab.visit(address(2))
  tab.visit(address(11))
  expect kept_seeds(tab) == [1, 2, 3, 4, 5, 6, 7, 8, 9, 10]
  play(tab, 11)
  expect kept_seeds(tab) == [1, 3, 4, 5, 6, 7, 8, 9, 10, 11]
  tab.store(:local, "try/first_tracks/9", "?")
  play(tab, 12)
  expect kept_seeds(tab) == [1, 3, 4, 5, 6, 7, 8, 10, 11, 12]

  // A try that couldn't be saved takes no other's place.
  tab.set_storage_full(true)
  play(tab, 13)
  expect kept_seeds(tab) == [1, 3, 4, 5, 6, 7, 8, 10, 11, 12]
}

// The most that a try can hold is the Labyrinth's four sols, each with its battery run flat.
fn longest_try() -> Text {
  var trip = Expedition(MissionId.labyrinth.mission(), 5)
  for sol in 1..=4 {
    click(edit trip, List.filled_by(20, turn => (40 + 61 * (turn % 2), 480 + turn)))
    if sol == 4 { break }
    trip.send()
    trip.receive()
    trip.begin_next_sol()
  }

  json.encode(KeptTry { id: "longest", turn: 1, is_under_way: true, logbook: trip.logbook() })
}

test "the longest try carries on, from among ten of its size" {
  set_time_limit(240s)
  text = longest_try()
  tab = open_game()
  for seed in 1..=10 { tab.store(:local, "try/labyrinth/{seed}", text) }
  tab.visit("/?mission=labyrinth&seed=5")
  expect text_of(tab, "#sol") == "Sol 4 of 4" and battery(tab) == "Empty"
  tab.click("Clear")
  tab.click("Undo")
  tab.store(:local, "try/labyrinth/5", text.replace(`"drawing"`, `"sent"`), is_heard: false)
  tab.hide()
  tab.show()
  expect tab.is_visible("No going back now")
  skip_to_report(tab)
  expect tab.is_visible("Out of time")
}

// What the page saved before there were bends, for two clicks on seed 77.
fn try_without_bends(stage: Str) -> Text {
  to_the_thumb = extended(Route([Vector(100.0, 400.0)]), Vector(600.0, 220.0))
  line = json.encode(extended(to_the_thumb, Vector(842.0, 330.0)).waypoints)
  `{"id":"old","turn":1,"is_under_way":true,"logbook":{"earlier_lines":[],"line":LINE,"stage":"STAGE"}}`
    .replace("LINE", line)
    .replace("STAGE", stage)
}

test "a try that was kept before there were bends opens as it was, and opening it saves nothing" {
  set_time_limit(120s)
  stage = each("drawing", "sent", "received")
  tab = open_game()
  tab.store(:local, key_77, try_without_bends(stage))
  tab.visit(seed_77)
  tab.reload()
  expect figures(tab) == "281 | 18 | 1" and times_asked(tab) == 0
  expect tab.stored(:local, key_77) == try_without_bends(stage)
  if stage == "drawing" {
    tab.click("Adjust")
    expect hint(tab).starts_with("Bend 10 of 10")
    expect figures(tab) == "281 | 18 | 1" and battery(tab) == "155 m left"
    tab.click("Send to Mars")
  }

  if stage != "received" { skip_to_report(tab) }
  expect report(tab) == "Sol 1 · Yours was rover 272 | Mission complete"
}
