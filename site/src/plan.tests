import test_tabs { css }
import ./player { color_on, numbered_beats, open_page, pick_beat, point_at, press_squares }

with test_tabs

test "pointing at a square shows its exact distances, and which glasses agree" {
  tab = open_page()
  expect tab.texts(css(".reading")) == ["fainter", "fainter", "stronger"]
  expect tab.count(css(".distances")) == 0

  point_at(tab, "C4")
  expect tab.texts(css(".distances")) == ["1 → 5", "16 → 10", "13 → 5"]
  expect tab.texts(css(".verdict .sr-only")) == ["agrees", "disagrees", "agrees"]

  tab.hover(css("h1"))
  expect tab.count(css(".distances")) == 0
}

test "a numbered footstep shows its distances, with no verdict where a reading is missing" {
  tab = open_page()
  press_squares(tab, "C5 D4 E4 F3")
  pick_beat(tab, 5)
  expect tab.texts(css(".reading")) == ["missing", "fainter", "equal"]
  expect tab.texts(css(".distances")) == ["17 → 29", "18 → 20", "1 → 1"]
  expect tab.texts(css(".verdict .sr-only")) == ["agrees", "agrees"]
}

test "a glass's circle runs through the footstep before" {
  tab = open_page()

  // The pink glass is four squares from both B5 and F1.
  expect color_on(tab, "F1", 0.0, 0.0).r > 150

  press_squares(tab, "C5")
  expect color_on(tab, "F1", 0.0, 0.0).r < 100
}

test "the plan can be played with the keyboard alone" {
  tab = open_page()
  tab.focus(css(".plan"))
  tab.press("enter")
  expect numbered_beats(tab) == "1 12"

  said = css(".plan [aria-live]")
  for key in ["down", "down"] { tab.press(key) }
  expect tab.texts(said) == ["B5, Parlor, footstep 1"]
  for key in ["left", "left"] { tab.press(key) }
  expect tab.texts(said) == ["A5, Parlor, table, blue glass"]
  for key in ["right", "right"] { tab.press(key) }
  expect tab.texts(said) == ["C5, Parlor, shaded"]
  tab.press("enter")
  expect numbered_beats(tab) == "1 2 12"
}
