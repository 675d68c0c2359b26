import test_tabs { css, wait }
import ./player { battery, draw, open_game, open_with_clicks, text_of }

with test_tabs

test "the report comes only after the wait and the drive" {
  tab = open_game()
  expect tab.is_disabled("Send to Mars")
  draw(tab, [(660, 190), (843, 332)])
  tab.double_click("Send to Mars")
  for phase in Phase.all {
    wait(1s)
    expect text_of(tab, "#phase") == phase.title and tab.count(css("i.real")) == 0
    wait(1.25s)
  }

  wait(1s)
  expect tab.is_visible("Receiving…") and text_of(tab, "#sites li") == "End a sol at Blueberry Flat"
  wait(4s)
  expect tab.is_visible("Mission complete") and tab.count(css("i.real.sampled")) == 1
  expect tab.count(css("#report .earned")) == 3
}

test "a plan can't be changed once it's sent" {
  tab = open_game()
  draw(tab, [(202, 400)])
  tab.click("Send to Mars")
  tab.click("Skip ahead")
  draw(tab, [(400, 400)])
  expect battery(tab) == "850 m left" and tab.is_disabled("Undo") and tab.is_disabled("Clear")
}

test "each part of the wait has its remark, and there's no going back until the report" {
  tab = open_with_clicks([(600, 220), (842, 330)])
  tab.click("Send to Mars")
  for words in [
    "Your plan is on its way to Mars | You have just thought of a better route.",
    "The rover is driving | Leaning in your chair will not help.",
    "Its track is on the way back | Whatever happened has already happened.",
  ] {
    wait(1s)
    expect text_of(tab, "#phase, .remark") == words
    expect text_of(tab, ".next-step button") == "No going back now"
    wait(1.25s)
  }

  wait(1s)
  expect text_of(tab, ".next-step button") == "Receiving…"
  wait(4s)
  expect text_of(tab, ".next-step button") == "Play again | Next mission"
}
