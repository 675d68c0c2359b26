import test_tabs { wait }
import ./player { color_at, draw, open_game }

with test_tabs

test "Rehearse runs the cloud along the line again" {
  tab = open_game()

  // The rovers' lines of sight to the Thumb make a green beam, once they're due south of it.
  draw(tab, [(100, 228), (662, 230)])
  wait(3s)
  expect color_at(tab, 660, 215).g > 200
  tab.click("Rehearse")
  wait(750ms)
  expect color_at(tab, 660, 215).g < 150
  wait(3s)
  expect color_at(tab, 660, 215).g > 200
}
