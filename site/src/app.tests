import test_tabs
import ./player { gold_squares, open_page, pick_beat, press_squares, selected_beat, status }

with test_tabs

test "the example in README.md goes as it says" {
  tab = open_page("/?house=cottage&night=1")
  expect selected_beat(tab) == "2" and gold_squares(tab) == "C5"
  press_squares(tab, "C5")
  for (beat, shaded) in [("3", "C4 D4"), ("4", "D4 E4")] {
    expect selected_beat(tab) == beat and gold_squares(tab) == shaded
    tab.click("Pencil shaded")
  }

  expect selected_beat(tab) == "5"
  expect status(tab) == "Only F3 agrees with the glasses and your marks."
  press_squares(tab, "F3")
  pick_beat(tab, 4)
  expect gold_squares(tab) == "E4"
  press_squares(tab, "E4")
  expect selected_beat(tab) == "3" and gold_squares(tab) == "D4"
}

test "random presses never break the page" {
  set_time_limit(180s)
  open_page().run_random_steps(60)
}
