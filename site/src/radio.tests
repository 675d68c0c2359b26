import test_tabs { css, wait }
import ./player {
  battery, color_at, draw, figures, map, open_game, open_with_clicks, send_and_skip, text_of,
}
import ./rules/helpers { after_clicks }

with test_tabs

test "the report comes only after the wait and the drive" {
  tab = open_game()
  expect tab.is_disabled("Send to Mars")
  draw(tab, [(660, 190), (843, 332)])
  tab.double_click("Send to Mars")
  for phase in Phase.all {
    wait(1s)
    expect text_of(tab, "#phase") == phase.title and tab.count(css("i.real")) == 0
    wait(1.25s)
  }

  wait(1s)
  expect tab.is_visible("Receiving…") and text_of(tab, "#sites li") == "End a sol at Blueberry Flat"
  wait(4s)
  expect tab.is_visible("Mission complete") and tab.count(css("i.real.sampled")) == 1
  expect tab.count(css("#report .earned")) == 3
}

test "a plan can't be changed once it's sent" {
  tab = open_game()
  draw(tab, [(202, 400)])
  tab.click("Send to Mars")
  tab.click("Skip ahead")
  draw(tab, [(400, 400)])
  expect battery(tab) == "850 m left" and tab.is_disabled("Undo") and tab.is_disabled("Clear")
}

test "the track that's shown is the previewed track of the rover that the report names" {
  var trip = after_clicks(:first_tracks, 1, [(552, 400)])
  trip.send()
  real = trip.downlink()?.rover else panic("nothing was sent")

  tab = open_game()
  draw(tab, [(552, 400)])
  send_and_skip(tab)
  expect text_of(tab, "#report h3") == "Sol 1 · Yours was rover {real + 1}"
  expect tab.count(css("i.real:nth-child({real + 1})")) == 1
  for step in [30, 60, 80] {
    place = trip.plan.frames[step].cloud[real].position
    color = color_at(tab, (place.x + 50) / 100, (place.y + 50) / 100)
    expect color.r > 220 and color.b < 90
  }
}

test "a sol that ends short is followed by a blank plan, until the sols run out" {
  tab = open_game()
  draw(tab, [(202, 400)])
  send_and_skip(tab)
  expect tab.is_visible("Parked for the night")
  tab.click("Plan sol 2")
  expect text_of(tab, "#sol") == "Sol 2 of 2" and battery(tab) == "950 m left"
  expect tab.is_disabled("Undo") and tab.is_focused(map)
  draw(tab, [(300, 400)])
  send_and_skip(tab)
  expect tab.is_visible("Out of time") and tab.is_focused("Try again")
}

test "driving into a pit ends the mission" {
  tab = open_game()
  draw(tab, [(660, 180), (690, 450)])

  // Two rovers stray so far that they never see the Thumb, and so they miss the pit too.
  expect text_of(tab, "#risk") == "298"
  send_and_skip(tab)
  expect tab.is_visible("Stuck for good") and tab.has_text(css("#report"), "one of the 298 that")
  tab.click("Try again")
  expect not tab.address().ends_with("seed=1")
  expect text_of(tab, "#sol") == "Sol 1 of 2" and text_of(tab, "#risk") == "0"
}

test "a sampled site is ticked off, and its ring counts for nothing on the next sol" {
  tab = open_game(address: "/?mission=blind_side&seed=1")
  draw(tab, [(480, 280), (640, 280), (780, 400), (812, 483)])
  forecast = figures(tab)
  send_and_skip(tab)
  expect tab.is_visible("Sample in the tube") and tab.has_text(css("#report"), "Frost")
  expect figures(tab) == forecast
  tab.click("Plan sol 2")
  expect text_of(tab, "#sites li") == "Sampled Shady Grove | End a sol at Lookout Point"
  expect figures(tab) == "0 | 300 | 0"
}

test "a stuck rover is ringed in red, where it sank" {
  var trip = after_clicks(:first_tracks, 1, [(100, 442), (802, 440)])
  trip.send()
  end = trip.downlink()?.track.last()?.position else panic("nothing was sent")

  tab = open_game()
  draw(tab, [(100, 442), (802, 440)])
  send_and_skip(tab)
  expect [22, 23, 24].any(east => color_at(tab, end.x / 100 + east, end.y / 100).r > 200)
}

test "each part of the wait has its remark, and there's no going back until the report" {
  tab = open_with_clicks([(600, 220), (842, 330)])
  tab.click("Send to Mars")
  for words in [
    "Your plan is on its way to Mars | You have just thought of a better route.",
    "The rover is driving | Leaning in your chair will not help.",
    "Its track is on the way back | Whatever happened has already happened.",
  ] {
    wait(1s)
    expect text_of(tab, "#phase, .remark") == words
    expect text_of(tab, ".next-step button") == "No going back now"
    wait(1.25s)
  }

  wait(1s)
  expect text_of(tab, ".next-step button") == "Receiving…"
  wait(4s)
  expect text_of(tab, ".next-step button") == "Play again | Next mission"
}
