import test_tabs { css }
import ../player {
  battery, click_on_map, draw, figures, map, open_game, open_with_clicks, report, send_and_skip,
  text_of,
}
import ../rules/missions { solution }

with test_tabs

test "if the only rover that gets stuck is the real one, the report is sorry" {
  tab = open_with_clicks([(600, 220), (842, 330)], address: "/?mission=first_tracks&seed=317")
  expect figures(tab) == "283 | 16 | 1" and battery(tab) == "155 m left"
  send_and_skip(tab)
  expect report(tab) == "Sol 1 · Yours was rover 121 | Stuck for good"
  expect text_of(tab, "#report p") == "Just one possible rover got stuck, and it was yours. Sorry."
  expect text_of(tab, ".next-step button") == "Try again"
}

test "the last mission can be played to three stars, and then again, but has no next one" {
  set_time_limit(120s)
  tab = open_game(address: "/?mission=labyrinth&seed=1")
  sols = [("298 | 2 | 0", 5, 127), ("300 | 0 | 0", 215, 126), ("300 | 0 | 0", 650, 274)]
  for index, (forecast, meters, rover) in sols {
    if index > 0 { tab.click("Plan sol {index + 1}") }
    click_on_map(tab, solution(:labyrinth)[index])
    expect figures(tab) == forecast and battery(tab) == "{meters} m left"
    send_and_skip(tab)
    expect report(tab).starts_with("Sol {index + 1} · Yours was rover {rover} |")
  }

  expect tab.is_visible("Mission complete") and tab.count(css("#report .earned")) == 3
  expect text_of(tab, ".next-step button") == "Play again"
  tab.click("Play again")
  expect tab.address().starts_with("/?mission=labyrinth&") and not tab.address().ends_with("seed=1")
  expect text_of(tab, "#sol") == "Sol 1 of 4" and battery(tab) == "1100 m left"
}

test "a sol that ends short is followed by a blank plan, until the sols run out" {
  tab = open_game()
  draw(tab, [(202, 400)])
  send_and_skip(tab)
  expect tab.is_visible("Parked for the night")
  tab.click("Plan sol 2")
  expect text_of(tab, "#sol") == "Sol 2 of 2" and battery(tab) == "950 m left"
  expect tab.is_disabled("Undo") and tab.is_focused(map)
  draw(tab, [(300, 400)])
  send_and_skip(tab)
  expect tab.is_visible("Out of time") and tab.is_focused("Try again")
}

test "driving into a pit ends the mission" {
  tab = open_game()
  draw(tab, [(660, 180), (690, 450)])

  // Two rovers stray so far that they never see the Thumb, and so they miss the pit too.
  expect text_of(tab, "#risk") == "298"
  send_and_skip(tab)
  expect tab.is_visible("Stuck for good") and tab.has_text(css("#report"), "one of the 298 that")
  tab.click("Try again")
  expect not tab.address().ends_with("seed=1")
  expect text_of(tab, "#sol") == "Sol 1 of 2" and text_of(tab, "#risk") == "0"
}

test "a sampled site is ticked off, and its ring counts for nothing on the next sol" {
  tab = open_game(address: "/?mission=blind_side&seed=1")
  draw(tab, [(480, 280), (640, 280), (780, 400), (812, 483)])
  forecast = figures(tab)
  send_and_skip(tab)
  expect tab.is_visible("Sample in the tube") and tab.has_text(css("#report"), "Frost")
  expect figures(tab) == forecast
  tab.click("Plan sol 2")
  expect text_of(tab, "#sites li") == "Sampled Shady Grove | End a sol at Lookout Point"
  expect figures(tab) == "0 | 300 | 0"
}
