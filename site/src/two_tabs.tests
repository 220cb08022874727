// Two tabs share a notebook, and may have the same night open or different ones.
import test_tabs
import ./player { open_page, pencil_squares, penciled_beats, press_squares, status }

with test_tabs

test "Undo and Redo last until another tab changes this night, and never touch that tab's marks" {
  set_time_limit(120s)
  (house, night) = each(("cottage", 1), ("cottage", 2), ("manor", 1))
  tab = open_page("/?house=cottage&night=1")
  for key in ["s", "s", "ctrl+z"] { tab.press(key) }
  other = open_page("/?house={house}&night={night}")
  for key in [".", "s"] { other.press(key) }
  theirs = penciled_beats(other)

  is_same_night = house == "cottage" and night == 1
  expect tab.is_disabled("Undo") == is_same_night and tab.is_disabled("Redo") == is_same_night
  for (key, mine) in [("ctrl+shift+z", "2 3"), ("ctrl+z", "2"), ("ctrl+z", "")] {
    tab.press(key)
    expect penciled_beats(tab) == if is_same_night { "2 3" } else { mine }
    expect penciled_beats(other) == theirs and other.is_enabled("Undo")
  }
}

test "a hint stops blaming pencil marks that another tab has put right" {
  tab = open_page()
  press_squares(tab, "C5")
  pencil_squares(tab, "C4")
  tab.press("h")
  expect status(tab) == "Footstep 3 wasn't on any of the squares that you've penciled for it."

  other = open_page()
  for key in ["e", "s"] { other.press(key) }
  expect status(tab) == "C4 and D4 agree with the glasses and your marks."
}
