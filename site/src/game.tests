import test_tabs { BrowserTab }
import ./player { Milestone, draw, game_at, open_game, send_and_skip, text_of }

with test_tabs

fn real_rover_after(tab: BrowserTab, places: [(Int, Int)]) -> Text {
  draw(tab, places)
  send_and_skip(tab)
  text_of(tab, "#report h3")
}

test "the address brings back the same real rover, whatever is drawn" {
  set_time_limit(120s)
  tab = open_game(address: "/")
  real = real_rover_after(tab, [(200, 400)])
  tab.reload()
  expect real_rover_after(tab, [(100, 250)]) == real
  tab.visit("/?seed=2")
  expect real_rover_after(tab, [(200, 400)]) != real
}

test "a mangled address starts the first mission, with a new seed" {
  tab = open_game(address: "/?mission=venus&seed=-5")
  expect tab.address().strip_prefix("/?mission=first_tracks&seed=")?.parse_digits(10) is not none
}

test "the browser asks before leaving, just when there's work to lose" {
  set_time_limit(240s)
  milestone = each(Milestone.all)
  tab = game_at(milestone)
  tab.reload()
  expect tab.browser_messages().count(message => message == "Leave site?")
    == Int(milestone.has_work)
}
