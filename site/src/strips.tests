import random
import test_tabs { BrowserTab, css, wait }
import ./player {
  gold_squares, open_page, pencil_squares, pick_beat, press_squares, selected_beat, spoken_beat,
  status, strip,
}

with test_tabs

test "the strips show each glass's readings, and their gaps" {
  tab = open_page()
  expect [strip(tab, 0), strip(tab, 1), strip(tab, 2)]
    == ["?--????+++-?", "?-+--+++-++-", "?+++=--????+"]
  expect tab.count(css(".cell.missing")) == 9
}

test "the page opens on the second footstep, with its one move shaded" {
  tab = open_page()
  expect selected_beat(tab) == "2"
  expect status(tab) == "Only C5 agrees with the glasses and your marks."
  expect gold_squares(tab) == "C5"
}

test "selecting a beat shades the moves that agree with its readings" {
  tab = open_page()

  // Footstep 11 comes nearer to B1 and farther from A5, and then leaves for C2, which has to be
  // farther from B1 and nearer to E3.
  pick_beat(tab, 11)
  expect status(tab) == "C1 and B2 agree with the glasses and your marks."
  expect gold_squares(tab) == "C1 B2"

  tab.press("right")
  expect status(tab) == "This footstep left a muddy print on C2."
  expect gold_squares(tab) == ""
}

fn shows_selected_beat(tab: BrowserTab) -> Bool {
  strips = tab.bounding_box(css("#beats"))
  selected = tab.bounding_box(css("[role=tab][aria-selected=true]"))
  strips.x - 1.0 < selected.x and selected.x + selected.width < strips.x + strips.width + 1.0
}

test "on a phone, a new night opens with its selected beat in view" {
  tab = open_page("/?house=manor&night=1")
  tab.resize(360, 740)
  tab.scroll_by(css("#beats"), 600.0, 0.0)
  wait(1s)
  expect not shows_selected_beat(tab)
  tab.click("Night after")
  expect shows_selected_beat(tab)
}

test "the selected beat is in view after a change of beat, puzzle or screen" {
  set_time_limit(120s)
  tab = open_page("/?house=townhouse&night=1")
  tab.resize(740, 360)
  if each(false, true) { tab.press_in(css("[role=tab][aria-selected=true]"), "end") }
  tab.resize(360, 740)
  wait(1s)
  expect shows_selected_beat(tab)

  for button in ["Night after", "Night before", "Manor", "Pencil shaded", "Cottage"] {
    tab.scroll_by(css("#beats"), 600.0, 0.0)
    wait(1s)
    tab.click(button)
    expect shows_selected_beat(tab)
  }
}

test "each beat says aloud how it's marked, and on which squares" {
  tab = open_page()
  press_squares(tab, "C5")
  pencil_squares(tab, "D4 C4")
  expect spoken_beat(tab, 1) == "1 print on B5"
  expect spoken_beat(tab, 2) == "2 Blue fainter Pink fainter Green stronger numbered on C5"
  expect spoken_beat(tab, 3) == "3 Blue fainter Pink stronger Green stronger penciled on C4 and D4"
  expect spoken_beat(tab, 4) == "4 Pink fainter Green stronger"
  expect spoken_beat(tab, 12) == "12 Pink fainter Green stronger print on C2"

  // A pencil mark that a number hides still counts.
  pick_beat(tab, 4)
  press_squares(tab, "D4")
  expect spoken_beat(tab, 3).ends_with(" penciled on C4 and D4")
}

fn can_scroll(tab: BrowserTab) -> Bool {
  first = css("[role=tab]:first-child")
  tab.scroll_by(css("#beats"), 50.0, 50.0)
  wait(1s)
  (strips, beat) = (tab.bounding_box(css("#beats")), tab.bounding_box(first))
  tab.overflows_horizontally(css("#beats")) or beat.x != strips.x or beat.y != strips.y
}

test "at 1280 by 800 the strips can't scroll, in any house" {
  expect not can_scroll(open_page("/?house={each("cottage", "townhouse", "manor")}&night=3"))
}

test "at any width, the strips scroll exactly when their beats don't fit" {
  set_time_limit(120s)
  tab = open_page("/?house={each("cottage", "townhouse", "manor")}&night={each(1, 3)}")
  for width in [1920, 1366, 1100, 1000, 844, 700, 500, 390] {
    tab.resize(width, 800)
    needed = tab.bounding_boxes(css("[role=tab]")).sum(beat => beat.width)
    expect tab.overflows_horizontally(css("#beats"))
      == (needed > tab.bounding_box(css("#beats")).width + 0.5)
  }
}

// The beats that have a frame, for being selected or for having the focus.
fn framed_beats(tab: BrowserTab) -> Text {
  tab.texts(css("[role=tab]:is([aria-selected=true], :focus) .number")).join(" ")
}

test "the arrows go from the beat that a key selected, and only that beat is framed" {
  tab = open_page()
  pick_beat(tab, 2)
  for _ in 0..5 { tab.press(".") }
  expect framed_beats(tab) == "7"
  tab.press("right")
  expect selected_beat(tab) == "8"

  pick_beat(tab, 2)
  for _ in 0..3 { tab.press("s") }
  expect selected_beat(tab) == "5"
  tab.press("left")
  expect selected_beat(tab) == "4"
}

test "the comma and period keys stop at the ends, and the arrows wrap around" {
  tab = open_page()
  pick_beat(tab, 1)
  for (key, beat) in [(",", "1"), ("left", "12"), (".", "12")] {
    tab.press(key)
    expect selected_beat(tab) == beat
  }
}

test "however the selection or the focus moves, one beat is framed and the arrows go from it" {
  set_time_limit(120s)
  tab = open_page()
  tab.click("Night after")
  pick_beat(tab, 2)
  var rng = random.new(each(1, 2))
  var actions = [
    ",", ".", "s", "i", "h", "ctrl+z", "ctrl+shift+z", "home", "end", "click", "right click",
    "slip", "night",
  ]

  for _ in 0..3 {
    rng.shuffle(edit actions)
    for action in actions {
      beat = css("[role=tab]:nth-child({1 + rng.below(12)})")
      match action {
        "click" => tab.click(beat)
        "right click" => tab.right_click(beat)
        // A press that slides off the beat gives it the focus, but doesn't select it.
        "slip" => tab.drag(beat, css("h1"))
        "night" => if tab.address().contains("night=2") { tab.back() } else { tab.forward() }
        else => tab.press(action)
      }

      from = selected_beat(tab)
      expect (action, framed_beats(tab)) == (action, from)
      (arrow, step) = if rng.below(2) == 0 { ("left", -1) } else { ("right", 1) }
      tab.press(arrow)
      expect selected_beat(tab).to_int()
        == from.to_int().map(number => (number + step - 1).floor_mod(12) + 1)
    }
  }
}

test "the strips don't take the focus, so the arrows on the plan leave the selection be" {
  tab = open_page()
  pick_beat(tab, 2)
  press_squares(tab, "C5")
  for key in [".", "right"] { tab.press(key) }
  expect selected_beat(tab) == "4" and tab.is_focused(css(".plan"))
}
