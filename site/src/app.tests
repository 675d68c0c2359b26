import test_tabs
import ./player {
  battery, draw, figures, link_77, open_game, open_with_clicks, report, send_and_skip,
}

with test_tabs

test "random clicks and keys never crash the page" {
  set_time_limit(240s)
  tab = open_game()
  draw(tab, [(400, 300)])
  tab.run_random_steps(30)
}

test "README.md's example plays as it says, by its clicks and by its link" {
  set_time_limit(120s)
  tab = each(open_with_clicks([(600, 220), (842, 330)]), open_game(address: link_77))
  expect figures(tab) == "281 | 18 | 1" and battery(tab) == "155 m left"
  send_and_skip(tab)
  expect report(tab) == "Sol 1 · Yours was rover 272 | Mission complete"
  expect tab.is_visible("Mission 1, First Tracks: 3 stars")
}
