import test_tabs { css, wait }
import ../player { Milestone, battery, color_at, draw, game_at, open_game, seed_1, text_of }

with test_tabs

test "leaving a mission during the wait asks first, and its report never arrives" {
  tab = open_game()
  draw(tab, [(660, 190), (843, 332)])
  tab.click("Send to Mars")
  tab.click("Mission 2, Eye of the Needle: 0 stars")
  tab.click("Cancel")
  expect tab.is_visible("Skip ahead")
  tab.click("Mission 2, Eye of the Needle: 0 stars")
  tab.click("Abandon")
  wait(12s)
  expect text_of(tab, "h2") == "Eye of the Needle" and tab.count(css("nav .earned")) == 0
  expect battery(tab) == "1100 m left" and tab.is_disabled("Undo")

  // This map has a pit where the first had a landmark.
  expect color_at(tab, 655, 130).g < 45
}

test "a mission's button asks before it throws away the first sol's line" {
  tab = open_game()
  draw(tab, [(202, 400)])
  for mission in ["Mission 1, First Tracks: 0 stars", "Mission 2, Eye of the Needle: 0 stars"] {
    tab.click(mission)
    expect tab.is_visible("Abandon this mission?")
    tab.click("Cancel")
    expect battery(tab) == "850 m left" and tab.address() == seed_1
  }
}

test "a mission's button asks just when there's work to lose" {
  set_time_limit(240s)
  milestone = each(Milestone.all)
  tab = game_at(milestone)
  tab.click("Mission 2, Eye of the Needle: 0 stars")
  expect tab.count(css("dialog")) == Int(milestone.has_work)
  if milestone.has_work { tab.click("Abandon") }
  expect text_of(tab, "h2") == "Eye of the Needle"

  // The address follows, and the browser doesn't ask a second time.
  expect tab.address().starts_with("/?mission=needle&") and tab.browser_messages().is_empty()
}
