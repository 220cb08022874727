// What the panel says of the selected beat.
import test_tabs
import ./player { open_page, pick_beat, status }

with test_tabs

test "the panel counts the shaded squares when there are too many to name" {
  tab = open_page()
  pick_beat(tab, 6)
  expect status(tab) == "12 squares agree with the glasses and your marks."
}
