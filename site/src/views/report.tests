import test_tabs { css }
import ../player {
  battery, click_on_map, figures, open_game, open_with_clicks, report, send_and_skip, text_of,
}
import ../rules/missions { solution }

with test_tabs

test "if the only rover that gets stuck is the real one, the report is sorry" {
  tab = open_with_clicks([(600, 220), (842, 330)], address: "/?mission=first_tracks&seed=317")
  expect figures(tab) == "283 | 16 | 1" and battery(tab) == "155 m left"
  send_and_skip(tab)
  expect report(tab) == "Sol 1 · Yours was rover 121 | Stuck for good"
  expect text_of(tab, "#report p") == "Just one possible rover got stuck, and it was yours. Sorry."
  expect text_of(tab, ".next-step button") == "Try again"
}

test "the last mission can be played to three stars, and then again, but has no next one" {
  set_time_limit(120s)
  tab = open_game(address: "/?mission=labyrinth&seed=1")
  sols = [("298 | 2 | 0", 5, 127), ("300 | 0 | 0", 215, 126), ("300 | 0 | 0", 650, 274)]
  for index, (forecast, meters, rover) in sols {
    if index > 0 { tab.click("Plan sol {index + 1}") }
    click_on_map(tab, solution(:labyrinth)[index])
    expect figures(tab) == forecast and battery(tab) == "{meters} m left"
    send_and_skip(tab)
    expect report(tab).starts_with("Sol {index + 1} · Yours was rover {rover} |")
  }

  expect tab.is_visible("Mission complete") and tab.count(css("#report .earned")) == 3
  expect text_of(tab, ".next-step button") == "Play again"
  tab.click("Play again")
  expect tab.address().starts_with("/?mission=labyrinth&") and not tab.address().ends_with("seed=1")
  expect text_of(tab, "#sol") == "Sol 1 of 4" and battery(tab) == "1100 m left"
}
