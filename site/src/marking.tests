// Numbering the footsteps. The tools are tested in pencil.tests, ink.tests and history.tests.
import test_tabs { css }
import ./player {
  chalk, gold_squares, mud, numbered_beats, open_page, paws, pick_beat, press_squares, red,
  selected_beat, status,
}

with test_tabs

test "pressing a square numbers it, and moves on to the next beat" {
  tab = open_page()
  press_squares(tab, "C5 D4")
  expect paws(tab, chalk) == "D4 C5" and paws(tab, mud) == "C2 B5"
  expect numbered_beats(tab) == "1 2 3 12" and selected_beat(tab) == "4"
  expect gold_squares(tab) == "E4"
}

test "the selection moves backward for someone who starts at the end" {
  tab = open_page()
  pick_beat(tab, 11)
  press_squares(tab, "C1")
  expect selected_beat(tab) == "10"
}

test "a footstep that disagrees is shown in red with the reason, and can be moved" {
  tab = open_page()

  // From B5 to A4, the squared distances go from 1 to 1, from 16 to 10, and from 13 to 17.
  press_squares(tab, "A4")
  expect status(tab) == "The step from 1 to 2 disagrees with the blue, pink and green glasses."
  expect paws(tab, red) == "A4" and tab.count(css(".contradicted")) == 3

  press_squares(tab, "C4")
  expect status(tab) == "The step from 1 to 2 disagrees with the pink glass."
  expect tab.texts(css(".contradicted")) == ["Pink fainter"]

  press_squares(tab, "D1")
  expect status(tab) == "The step from 1 to 2 is too long. It moves one square at a time."

  press_squares(tab, "C5 D4 E5")
  expect status(tab) == "The step from 3 to 4 hits a wall. It goes straight through a doorway."
  expect paws(tab, chalk) == "C5" and tab.texts(css(".faulty")) == ["4"]
}

test "pressing a number selects it, and pressing it again rubs it out" {
  tab = open_page()
  press_squares(tab, "C5 D4 C5")
  expect selected_beat(tab) == "2" and numbered_beats(tab) == "1 2 3 12"
  press_squares(tab, "C5")
  expect numbered_beats(tab) == "1 3 12"
}

test "furniture and muddy prints are refused, with a reason" {
  tab = open_page()
  press_squares(tab, "A5")
  expect status(tab) == "Nothing that heavy could stand on the furniture."
  press_squares(tab, each("B5 B5", "B5 C5"))
  expect status(tab) == "A muddy print can't be changed. Pick another beat first."
  expect numbered_beats(tab) == "1 12"
}
