// The Ink tool on the page.
import test_tabs { BrowserTab, css }
import ./player {
  chalk, numbered_beats, open_page, paws, pencil_squares, pick_beat, press_squares, red,
  selected_beat, status,
}

with test_tabs

// How the strips say that each of these beats is marked.
fn marks(tab: BrowserTab, beats: [Int]) -> List<Text> {
  beats.map(beat => tab.texts(css("[role=tab]:nth-child({beat}) > .sr-only")).join(""))
}

fn pencil_shaded_and_back(tab: BrowserTab, last: Int) {
  onward = List.filled_by(last - 1, index => index + 2)
  for beat in onward + onward.reversed() {
    pick_beat(tab, beat)
    tab.press("s")
  }
}

test "Ink numbers the lone pencil marks from any beat, as one step to undo, and they're saved" {
  set_time_limit(120s)
  tab = open_page()
  expect tab.is_disabled("Ink")
  pencil_squares(tab, "C5", beat: 2)
  pencil_squares(tab, "D4", beat: 3)
  pencil_squares(tab, "C3 E4", beat: 4)
  pick_beat(tab, 12)
  if each(false, true) { tab.click("Pencil") }
  tab.click("Ink")
  inked: List<Text> = ["numbered on C5", "numbered on D4", "penciled on C3 and E4"]
  expect marks(tab, [2, 3, 4]) == inked and paws(tab, chalk) == "D4 C5"
  expect selected_beat(tab) == "4" and status(tab) == "Inked 2 footsteps."
  expect tab.is_disabled("Ink")

  tab.press("ctrl+z")
  expect marks(tab, [2, 3, 4]) == ["penciled on C5", "penciled on D4", "penciled on C3 and E4"]
  expect not status(tab).contains("Inked")
  tab.click("Redo")
  expect marks(tab, [2, 3, 4]) == inked
  tab.reload()
  expect marks(tab, [2, 3, 4]) == inked
}

test "Ink ignores hidden pencil marks, and Undo brings those back too" {
  tab = open_page()
  pencil_squares(tab, "E4 F3", beat: 5)
  pencil_squares(tab, "E4", beat: 6)
  pick_beat(tab, 4)
  press_squares(tab, "E4")
  tab.press("i")
  expect marks(tab, [4, 5, 6]) == ["numbered on E4", "numbered on F3", "penciled on E4"]
  expect status(tab) == "Inked 1 footstep." and selected_beat(tab) == "2"
  tab.click("Undo")
  expect marks(tab, [4, 5, 6]) == ["numbered on E4", "penciled on F3 and E4", "penciled on E4"]
}

test "Ink trusts a wrong pencil mark, whose number turns red" {
  tab = open_page()
  pencil_squares(tab, "F1", beat: 2)
  tab.click("Ink")
  expect marks(tab, [2]) == ["numbered on F1"] and paws(tab, red) == "F1"
  expect selected_beat(tab) == "3" and status(tab) == "Inked 1 footstep."
}

test "a press of Ink that completes the walk solves the night" {
  set_time_limit(120s)
  tab = open_page()
  likes_motion = each(true, false)
  tab.set_reduced_motion(not likes_motion)
  pencil_shaded_and_back(tab, 11)
  expect tab.count(css(".finale, .tally, .night .paw")) == 0
  tab.click("Ink")
  expect tab.is_visible("It was a hippopotamus!") and tab.is_visible(css(".night .paw"))
  expect tab.is_visible("Cottage 1 solved") and not tab.screen().contains("Inked")
  expect tab.is_visible("Stop") == likes_motion
  expect selected_beat(tab) == if likes_motion { "1" } else { "12" }

  tab.press("ctrl+z")
  expect numbered_beats(tab) == "1 12" and tab.count(css(".penciled")) == 10
}

test "a press of Ink that fills the board wrongly selects the first faulty step" {
  set_time_limit(120s)
  tab = open_page()
  press_squares(tab, "C5 D4 E4 F3 F2 F1 E1 E2 D2")
  pencil_squares(tab, "B4", beat: 11)
  pick_beat(tab, 3)
  tab.click("Ink")
  expect selected_beat(tab) == "11" and status(tab) == "Inked 1 footstep."
}

test "the beats that Ink leaves with one mark wait for the next press" {
  set_time_limit(180s)
  tab = open_page("/?house=manor&night=3")
  pencil_shaded_and_back(tab, 29)
  tab.click("Ink")
  expect status(tab) == "Inked 13 footsteps."
  expect numbered_beats(tab) == "1 13 14 15 16 17 18 19 20 21 22 23 24 29 30"
  expect marks(tab, [25, 27, 29])
    == ["penciled on A6 and B6", "penciled on B6 and C6", "numbered on B6"]

  tab.click("Ink")
  expect status(tab) == "Inked 2 footsteps." and tab.is_disabled("Ink")
  expect marks(tab, [25, 27]) == ["numbered on A6", "numbered on C6"]
}

test "holding I down is one press" {
  tab = open_page()
  pencil_squares(tab, "C5", beat: 2)
  pencil_squares(tab, "C5 D4", beat: 3)
  tab.key_down("i")
  tab.key_repeat("i")
  tab.key_up("i")
  expect numbered_beats(tab) == "1 2 12"
  tab.press("i")
  expect numbered_beats(tab) == "1 2 3 12"
}

test "on a stormy night, Ink leaves the ideas to the player" {
  set_time_limit(120s)
  tab = open_page("/?house=cottage&night=1&weather=storm")
  pencil_squares(tab, "C1 D2", beat: 5)
  pencil_squares(tab, "C1 D2", beat: 6)
  pencil_squares(tab, "B1 C1", beat: 7)
  expect tab.is_disabled("Ink")
  before = tab.screen()
  tab.press("i")
  expect tab.screen() == before

  pencil_squares(tab, "C1", beat: 7)
  tab.click("Ink")
  expect marks(tab, [5, 6, 7])
    == ["penciled on C1 and D2", "penciled on C1 and D2", "numbered on B1"]
}

test "with nothing to ink, I leaves a hint or a word about the link showing" {
  tab = open_page("/?house=castle")
  if each(false, true) { tab.press("h") }
  before = status(tab)
  tab.press("i")
  expect status(tab) == before and tab.is_disabled("Undo")
}

test "when two beats are down to the same square, the earlier is inked and the later keeps its mark" {
  tab = open_page()
  pencil_squares(tab, "C5", beat: 3)
  pencil_squares(tab, "C5", beat: 2)
  tab.click("Ink")
  expect marks(tab, [2, 3]) == ["numbered on C5", "penciled on C5"]
  expect status(tab) == "Inked 1 footstep." and tab.is_disabled("Ink")
  pick_beat(tab, 4)
  expect status(tab)
    == "Footstep 3's pencil marks are all hidden under other numbers, so a mark is wrong."
}

test "Ink goes by the marks that another tab has made" {
  tab = open_page()
  other = open_page()
  other.press("s")
  tab.click("Ink")
  expect numbered_beats(other) == "1 2 12" and other.is_disabled("Ink")
}
