import test_tabs { css }
import ./player { draw, open_game, send_and_skip, text_of }

with test_tabs

test "stars are kept, and the next visit starts at the next mission" {
  set_time_limit(120s)
  tab = open_game()
  draw(tab, [(660, 190)])
  send_and_skip(tab)
  tab.click("Plan sol 2")
  expect tab.count(css(".goals li:not(.earned)")) == 3
  draw(tab, [(843, 332)])
  send_and_skip(tab)
  expect tab.texts(css("#report li"))
    == ["★ Take every sample", "☆ Finish with a sol to spare", "★ Send no plan with over 3 stuck"]

  tab.click("Next mission")
  expect text_of(tab, "h2") == "Eye of the Needle"
  tab.visit("/")
  expect text_of(tab, "h2") == "Eye of the Needle"
  expect tab.is_visible("Mission 1, First Tracks: 2 stars") and tab.count(css("nav .earned")) == 2
}

test "stars go to the mission that earned them" {
  tab = open_game(address: "/?mission=needle&seed=1")
  draw(tab, [(290, 110), (400, 200), (480, 410), (560, 310), (760, 306), (862, 208)])
  send_and_skip(tab)
  tab.reload()
  expect tab.is_visible("Mission 2, Eye of the Needle: 3 stars")
  expect tab.count(css("nav .earned")) == 3
}

test "a worse try doesn't take stars away" {
  tab = open_game()
  tab.store(:local, "progress", `{"stars_by_mission":{"first_tracks":3}}`)
  draw(tab, [(660, 180), (690, 450)])
  send_and_skip(tab)
  expect tab.is_visible("Stuck for good") and tab.count(css("nav .earned")) == 3
}
