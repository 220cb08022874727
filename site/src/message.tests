// How long a word about a link or a remark lasts.
import test_tabs { css }
import ./player { open_page, pick_beat, point_at, press_squares, status, whole_walk }

with test_tabs

const both_misread =
  "The link's house and night weren't understood, so this is the cottage's night 1."

test "the word about a link lasts until the player's next action, whatever that is" {
  set_time_limit(120s)
  tab = open_page("/?house=castle&night=0")
  point_at(tab, "C4")
  open_page("/?house=cottage&night=1").press("s")
  expect status(tab) == both_misread

  match each(
    "square",
    "beat",
    "selected beat",
    "key",
    "Pencil",
    "Pencil shaded",
    "Ink",
    "Erase this beat",
    "Start over",
    "Hint",
    "Night after",
    "Turn the sound off",
    "How to play",
  ) {
    "square" => press_squares(tab, "A5")
    "beat" => pick_beat(tab, 5)
    "selected beat" => pick_beat(tab, 2)
    "key" => tab.press("p")
    button => tab.click(button)
  }

  expect not status(tab).contains("understood")

  // It isn't just hidden behind another notice, which this would end.
  tab.store(:local, "notebook", none)
  expect not status(tab).contains("understood")
}

test "a mistyped link that lands on a solved night gets its word too" {
  set_time_limit(120s)
  tab = open_page()
  press_squares(tab, whole_walk)
  tab.visit("/?house=castle&night=0")
  expect status(tab) == both_misread and tab.count(css(".finale")) == 1
  if each(true, false) { tab.click("Replay") } else { press_squares(tab, "B3") }
  expect status(tab) == ""
}

test "a key that has nothing to do leaves the word about a link" {
  tab = open_page("/?house=castle&night=0")
  for key in ["e", "ctrl+z", "ctrl+shift+z"] { tab.press(key) }
  expect status(tab) == both_misread
}

test "a remark outlasts the pencil, the sound and the help, but not a mark or another beat" {
  set_time_limit(120s)
  tab = open_page()
  press_squares(tab, "A5")
  for button in ["Pencil", "Turn the sound off", "How to play", "Got it"] { tab.click(button) }
  expect status(tab) == "Nothing that heavy could stand on the furniture."

  if each(true, false) {
    press_squares(tab, "C5")
  } else {
    for key in [".", ","] { tab.press(key) }
  }

  expect status(tab) == "Only C5 agrees with the glasses and your marks."
}

test "a hint or a refusal lasts until another tab changes this night" {
  set_time_limit(120s)
  night = each(1, 2)
  tab = open_page("/?house=cottage&night=1")
  usual = status(tab)
  if each(true, false) { tab.press("h") } else { press_squares(tab, "A5") }
  notice = status(tab)
  expect notice != usual

  open_page("/?house=cottage&night={night}").press("s")
  expect status(tab) == if night == 1 { usual } else { notice }
}
