import test_tabs
import ./player { battery, map, open_game, pixels }

with test_tabs

test "Redo brings back a stroke that an incoming call interrupted" {
  tab = open_game()
  tab.finger_down(map, pixels(tab, 202), pixels(tab, 400))
  tab.finger_move(map, pixels(tab, 802), pixels(tab, 400))
  expect battery(tab) == "250 m left"
  tab.cancel_touch()
  expect battery(tab) == "950 m left" and tab.is_enabled("Redo")
  tab.click("Redo")
  expect battery(tab) == "250 m left"
}
