import test_tabs
import ./player { open_page }

with test_tabs

test "the sound stays off after a reload" {
  tab = open_page()
  tab.click("Turn the sound off")
  tab.reload()
  tab.click("Turn the sound on")
  expect tab.is_visible("Turn the sound off")
}
