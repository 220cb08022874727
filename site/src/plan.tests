import test_tabs { BrowserTab, css }
import ./player { color_on, description, is_near, numbered_beats, open_page, press_squares }

with test_tabs

test "a glass's circle runs through the footstep before" {
  tab = open_page()

  // The pink glass is four squares from both B5 and F1.
  expect color_on(tab, "F1", 0.0, 0.0).r > 150

  press_squares(tab, "C5")
  expect color_on(tab, "F1", 0.0, 0.0).r < 100
}

test "the plan can be played with the keyboard alone" {
  tab = open_page()
  tab.focus(css(".plan"))
  tab.press("enter")
  expect numbered_beats(tab) == "1 12"

  said = css(".plan [aria-live]")
  for key in ["down", "down"] { tab.press(key) }
  expect tab.texts(said) == ["B5, Parlor, footstep 1"]
  for key in ["left", "left"] { tab.press(key) }
  expect tab.texts(said) == ["A5, Parlor, table, blue glass"]
  for key in ["right", "right"] { tab.press(key) }
  expect tab.texts(said) == ["C5, Parlor, shaded"]
  tab.press("enter")
  expect numbered_beats(tab) == "1 2 12"
}

test "a circle glows on the side where the footstep has to land" {
  tab = open_page()

  // Pink is fainter, and its circle crosses the center of F1 with the glass to the left.
  expect color_on(tab, "F1", 0.06, 0.2).r > color_on(tab, "F1", -0.09, 0.2).r + 20

  // Green is stronger, and its circle crosses B2 with the glass to the right.
  expect color_on(tab, "B2", -0.3, -0.25).g > color_on(tab, "B2", -0.43, -0.25).g + 20
}

test "an arrow points from the footstep before to the shaded square" {
  tab = open_page()
  expect is_near(color_on(tab, "C5", -0.38, 0.06), (255, 241, 201))
  expect not is_near(color_on(tab, "B5", 0.38, 0.06), (255, 241, 201))
}

// Whether there's ink beyond where a single digit would reach, in any font.
fn has_two_digits(tab: BrowserTab, name: Str) -> Bool {
  [0.115, 0.13, 0.145].any(
    right => [-0.03, 0.0, 0.03].any(down => color_on(tab, name, right, down).r < 100)
  )
}

test "the paws count from 1, so the tenth is the first with two digits" {
  tab = open_page()
  press_squares(tab, "C5 D4 E4 F3 F2 F1 E1 E2 D2")
  expect has_two_digits(tab, "D2") and not has_two_digits(tab, "E2")
}

test "a square at a doorway says where that leads" {
  tab = open_page()
  expect description(tab, "D2") == "D2, Parlor, doorway to E2"
  expect description(tab, "E2") == "E2, Kitchen, doorway to D2"
  expect description(tab, "C2") == "C2, Parlor, footstep 12"
}
