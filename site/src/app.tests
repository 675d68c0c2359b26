import test_tabs
import ./player { draw, open_game }

with test_tabs

test "random clicks and keys never crash the page" {
  set_time_limit(240s)
  tab = open_game()
  draw(tab, [(400, 300)])
  tab.run_random_steps(30)
}
