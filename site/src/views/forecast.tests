import test_tabs { css, wait }
import ../player { battery, color_at, draw, figures, open_game, send_and_skip, text_of }
import ../rules/helpers { after_clicks }
import ../rules/vector { Vector }

with test_tabs

test "before anything is drawn, no rover is stuck or in a ring" {
  expect figures(open_game()) == "0 | 300 | 0"
}

test "the figures and the dots count the rovers that end in the pit, and in the ring" {
  trip = after_clicks(:first_tracks, 1, [(100, 338), (842, 340)])
  ends = trip.plan.last_frame().cloud.map(rover => rover.position)
  in_pit = ends.count(end => trip.plan.terrain.ground.pits[0].contains(end))
  in_ring = ends.count(end => end.meters().distance_to(Vector(840.0, 330.0)) <= 26.0)
  expect 0 < in_pit < in_ring

  tab = open_game()
  draw(tab, [(100, 338), (842, 340)])
  expect text_of(tab, "dt") == "in a ring | elsewhere | stuck"
  expect figures(tab) == "{in_ring} | {300 - in_ring - in_pit} | {in_pit}"
  expect tab.count(css("i.stuck")) == in_pit and tab.count(css("i.sampled")) == in_ring

  wait(3s)
  for rover in trip.plan.last_frame().cloud.filter(rover => rover.is_stuck) {
    color = color_at(tab, (rover.position.x + 50) / 100, (rover.position.y + 50) / 100)
    expect color.r > 180 and color.g < 110
  }
}

test "the battery runs out" {
  tab = open_game()
  draw(tab, [(292, 400)])
  full = tab.bounding_box(css(".gauge")).width
  expect tab.bounding_box(css(".gauge div")).width.is_near(0.8 * full, 0.5)
  draw(tab, [(900, 250), (100, 250)])
  expect battery(tab) == "Empty"
}

test "the longest battery can be drawn to its end, and undone from there" {
  set_time_limit(120s)
  tab = open_game(address: "/?mission=wall&seed=1")
  for (x, reading) in [
    (782, "750 m left"), (178, "150 m left"), (322, "10 m left"), (500, "Empty"),
  ] {
    draw(tab, [(x, 290)])
    expect battery(tab) == reading
  }

  tab.click("Undo")
  expect battery(tab) == "10 m left"
}

test "the risk on a later sol counts the mission's pits" {
  tab = open_game()
  draw(tab, [(660, 190)])
  send_and_skip(tab)
  tab.click("Plan sol 2")
  draw(tab, [(690, 450)])
  expect figures(tab) == "0 | 0 | 300"
}
