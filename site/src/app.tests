import test_tabs
import ./player { open_game }

with test_tabs

test "random play doesn't break the page, or mix up its levels" {
  set_time_limit(240s)
  tab = open_game()
  tab.run_random_steps(40)
}
