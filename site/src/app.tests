import test_tabs
import ./helpers { open_game }

with test_tabs

test "the page stands up to random use" {
  set_time_limit(5m)
  tab = open_game()
  tab.resize(390, 800)
  tab.run_random_steps(30)
}
