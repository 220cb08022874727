// The ending of a solved night.
import test_tabs { css }
import ./player { with_last_night_solved }

with test_tabs

test "the last night has an ending, and no night after it" {
  tab = with_last_night_solved()
  expect tab.texts(css(".finale h2, .finale p")) == [
    "It was a bear!",
    "It had heard that there was porridge. It took 12 steps through 2 rooms, and fell asleep in the kitchen.",
  ]

  expect not tab.is_visible("Next night") and tab.is_disabled("Night after")
}
