import test_tabs
import ./player { open_page }

with test_tabs

test "random presses never break the page" {
  set_time_limit(180s)
  open_page().run_random_steps(60)
}
