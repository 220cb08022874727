// The ending of a solved night.
import test_tabs { css }
import ./player {
  color_on, is_near, open_page, pick_beat, press_squares, whole_walk, with_last_night_solved,
}

with test_tabs

test "the ending tells who it was, and the creature stands on the selected footstep" {
  set_time_limit(120s)
  tab = open_page()
  press_squares(tab, whole_walk)
  expect tab.texts(css(".finale h2, .finale p")) == [
    "It was a hippopotamus!",
    "It was looking for a bath. It took 12 steps through 3 rooms, and fell asleep in the parlor.",
  ]

  hide = (160, 143, 181)
  pick_beat(tab, 6)
  expect is_near(color_on(tab, "F2", 0.15, 0.0), hide)
  tab.reload()
  expect is_near(color_on(tab, "C2", -0.15, 0.0), hide)
    and not is_near(color_on(tab, "F2", 0.15, 0.0), hide)
}

test "the last night has an ending, and no night after it" {
  tab = with_last_night_solved()
  expect tab.texts(css(".finale h2, .finale p")) == [
    "It was a bear!",
    "It had heard that there was porridge. It took 12 steps through 2 rooms, and fell asleep in the kitchen.",
  ]

  expect not tab.is_visible("Next night") and tab.is_disabled("Night after")
}
