import test_tabs
import ./helpers { match_oven, open_bakery }

with test_tabs

test "clicking about at random never breaks the page" {
  set_time_limit(120s)
  tab = open_bakery()
  if each(false, true) { match_oven(tab, 1) }
  tab.run_random_steps(60)
}
