// What the panel says of the selected beat.
import test_tabs { css }
import ./player { open_page, pencil_squares, pick_beat, point_at, press_squares, status }

with test_tabs

test "the panel counts the shaded squares when there are too many to name" {
  tab = open_page()
  pick_beat(tab, 6)
  expect status(tab) == "12 squares agree with the glasses and your marks."
}

test "a wrong turn is a dead end, and says so" {
  tab = open_page()
  press_squares(tab, "C5 C4 D4")
  expect status(tab) == "No square agrees with the glasses and your marks, so a mark is wrong."
  expect tab.is_disabled("Pencil shaded")
  tab.press("s")
  expect tab.count(css(".penciled")) == 0
}

test "a dead end that comes from a hidden pencil mark says so" {
  tab = open_page()
  pencil_squares(tab, "C5", beat: 3)
  pick_beat(tab, 2)
  press_squares(tab, "C5")
  for beat in [2, 3, 4] {
    pick_beat(tab, beat)
    expect status(tab)
      == "Footstep 3's pencil marks are all hidden under other numbers, so a mark is wrong."
  }

  pick_beat(tab, 3)
  tab.click("Erase this beat")
  expect status(tab) == "C4 and D4 agree with the glasses and your marks."
}

test "pointing at a square shows its exact distances, and which glasses agree" {
  tab = open_page()
  expect tab.texts(css(".reading")) == ["fainter", "fainter", "stronger"]
  expect tab.count(css(".distances")) == 0

  point_at(tab, "C4")
  expect tab.texts(css(".distances")) == ["1 → 5", "16 → 10", "13 → 5"]
  expect tab.texts(css(".verdict .sr-only")) == ["agrees", "disagrees", "agrees"]

  tab.hover(css("h1"))
  expect tab.count(css(".distances")) == 0
}

test "a numbered footstep shows its distances, with no verdict where a reading is missing" {
  tab = open_page()
  press_squares(tab, "C5 D4 E4 F3")
  pick_beat(tab, 5)
  expect tab.texts(css(".reading")) == ["missing", "fainter", "equal"]
  expect tab.texts(css(".distances")) == ["17 → 29", "18 → 20", "1 → 1"]
  expect tab.texts(css(".verdict .sr-only")) == ["agrees", "agrees"]
}
