import test_tabs { css, wait }
import ../player {
  Milestone, battery, color_at, draw, game_at, open_game, seed_1, send_and_skip, text_of,
}

with test_tabs

test "stars are kept, and the next visit starts at the next mission" {
  set_time_limit(120s)
  tab = open_game()
  draw(tab, [(660, 190)])
  send_and_skip(tab)
  tab.click("Plan sol 2")
  expect tab.count(css(".goals li:not(.earned)")) == 3
  draw(tab, [(843, 332)])
  send_and_skip(tab)
  expect tab.texts(css("#report li"))
    == ["★ Take every sample", "☆ Finish with a sol to spare", "★ Send no plan with over 3 stuck"]

  tab.click("Next mission")
  expect text_of(tab, "h2") == "Eye of the Needle"
  tab.visit("/")
  expect text_of(tab, "h2") == "Eye of the Needle"
  expect tab.is_visible("Mission 1, First Tracks: 2 stars") and tab.count(css("nav .earned")) == 2
}

test "stars go to the mission that earned them" {
  tab = open_game(address: "/?mission=needle&seed=1")
  draw(tab, [(290, 110), (400, 200), (480, 410), (560, 310), (760, 306), (862, 208)])
  send_and_skip(tab)
  tab.reload()
  expect tab.is_visible("Mission 2, Eye of the Needle: 3 stars")
  expect tab.count(css("nav .earned")) == 3
}

test "a worse try doesn't take stars away" {
  tab = open_game()
  tab.store(:local, "progress", `{"stars_by_mission":{"first_tracks":3}}`)
  draw(tab, [(660, 180), (690, 450)])
  send_and_skip(tab)
  expect tab.is_visible("Stuck for good") and tab.count(css("nav .earned")) == 3
}

test "leaving a mission during the wait asks first, and its report never arrives" {
  tab = open_game()
  draw(tab, [(660, 190), (843, 332)])
  tab.click("Send to Mars")
  tab.click("Mission 2, Eye of the Needle: 0 stars")
  tab.click("Cancel")
  expect tab.is_visible("Skip ahead")
  tab.click("Mission 2, Eye of the Needle: 0 stars")
  tab.click("Abandon")
  wait(12s)
  expect text_of(tab, "h2") == "Eye of the Needle" and tab.count(css("nav .earned")) == 0
  expect battery(tab) == "1100 m left" and tab.is_disabled("Undo")

  // This map has a pit where the first had a landmark.
  expect color_at(tab, 655, 130).g < 45
}

test "a mission's button asks before it throws away the first sol's line" {
  tab = open_game()
  draw(tab, [(202, 400)])
  for mission in ["Mission 1, First Tracks: 0 stars", "Mission 2, Eye of the Needle: 0 stars"] {
    tab.click(mission)
    expect tab.is_visible("Abandon this mission?")
    tab.click("Cancel")
    expect battery(tab) == "850 m left" and tab.address() == seed_1
  }
}

test "a mission's button asks just when there's work to lose" {
  set_time_limit(240s)
  milestone = each(Milestone.all)
  tab = game_at(milestone)
  tab.click("Mission 2, Eye of the Needle: 0 stars")
  expect tab.count(css("dialog")) == Int(milestone.has_work)
  if milestone.has_work { tab.click("Abandon") }
  expect text_of(tab, "h2") == "Eye of the Needle"

  // The address follows, and the browser doesn't ask a second time.
  expect tab.address().starts_with("/?mission=needle&") and tab.browser_messages().is_empty()
}
