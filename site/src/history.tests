// Each night keeps its own Undo and Redo, until another tab changes it.
import random
import test_tabs { BrowserTab, css, role }
import ./player { numbered_beats, open_page, penciled_beats, press_squares, selected_beat }

with test_tabs

const first_night = "/?house=cottage&night=1"

fn has_no_history(tab: BrowserTab) -> Bool { tab.is_disabled("Undo") and tab.is_disabled("Redo") }

test "Undo and Redo go through numbers, erasing and starting over" {
  tab = open_page()
  expect ["Undo", "Redo", "Erase this beat", "Start over"].all(button => tab.is_disabled(button))
  press_squares(tab, "C5 D4 C5")
  tab.click("Erase this beat")
  tab.click("Start over")
  expect numbered_beats(tab) == "1 12"

  tab.click("Undo")
  expect numbered_beats(tab) == "1 3 12"
  tab.press("ctrl+z")
  tab.click("Undo")
  expect numbered_beats(tab) == "1 2 12" and selected_beat(tab) == "3"
  tab.click("Redo")
  expect numbered_beats(tab) == "1 2 3 12"
}

test "Start over can be undone and redone after a look at other nights" {
  set_time_limit(120s)
  tab = open_page(first_night)
  press_squares(tab, "C5 D4 E4 F3")
  tab.click("Start over")
  for control in ["Night after", "Manor", css("[role=switch]")] {
    tab.click(control)
    expect has_no_history(tab)
  }

  for _ in 0..3 { tab.back() }
  expect tab.address() == first_night and tab.is_enabled("Undo")
  tab.click("Undo")
  expect numbered_beats(tab) == "1 2 3 4 5 12"

  for button in ["Night after", "Night before", "Redo"] { tab.click(button) }
  expect numbered_beats(tab) == "1 12"
  tab.reload()
  expect has_no_history(tab)
}

test "Undo can't wipe out what another tab has marked" {
  tab = open_page()
  press_squares(tab, "C5")
  expect tab.is_enabled("Undo")
  press_squares(open_page(), "D4")
  expect numbered_beats(tab) == "1 2 3 12" and tab.is_disabled("Undo")
}

test "Start over can still be undone after a move in another house, in another tab" {
  tab = open_page()
  press_squares(tab, "C5 D4")
  tab.click("Start over")
  press_squares(open_page("/?house=manor&night=1"), "D6")
  expect tab.is_enabled("Undo")
  tab.click("Undo")
  expect numbered_beats(tab) == "1 2 3 12"
}

test "Undo and Redo last until another tab changes this night, and never touch that tab's marks" {
  set_time_limit(120s)
  (house, night) = each(("cottage", 1), ("cottage", 2), ("manor", 1))
  tab = open_page("/?house=cottage&night=1")
  for key in ["s", "s", "ctrl+z"] { tab.press(key) }
  other = open_page("/?house={house}&night={night}")
  for key in [".", "s"] { other.press(key) }
  theirs = penciled_beats(other)

  is_same_night = house == "cottage" and night == 1
  expect tab.is_disabled("Undo") == is_same_night and tab.is_disabled("Redo") == is_same_night
  for (key, mine) in [("ctrl+shift+z", "2 3"), ("ctrl+z", "2"), ("ctrl+z", "")] {
    tab.press(key)
    expect penciled_beats(tab) == if is_same_night { "2 3" } else { mine }
    expect penciled_beats(other) == theirs and other.is_enabled("Undo")
  }
}

test "another tab ends a night's history while it isn't showing, even if it takes its move back" {
  set_time_limit(120s)
  tab = open_page(first_night)
  press_squares(tab, "C5")
  tab.click("Night after")
  other = open_page(first_night)
  press_squares(other, "D4")
  is_taken_back = each(false, true)
  if is_taken_back { other.click("Undo") }

  tab.click("Night before")
  expect numbered_beats(tab) == if is_taken_back { "1 2 12" } else { "1 2 3 12" }
  expect has_no_history(tab)
}

test "Undo and Redo spare another tab's marks, even if this tab hasn't heard of them yet" {
  set_time_limit(120s)
  tab = open_page(first_night)
  press_squares(tab, "C5 D4 E4")
  theirs = tab.stored(:local, "notebook")
  tab.click("Start over")
  press_squares(tab, "C5 D4")
  tab.click("Undo")

  tab.store(:local, "notebook", theirs, is_heard: false)
  tab.click(each("Undo", "Redo"))
  expect tab.stored(:local, "notebook") == theirs
  expect numbered_beats(tab) == "1 2 3 4 12" and has_no_history(tab)
}

test "each night has its Undo even when nothing can be saved" {
  set_time_limit(120s)
  tab = open_page(first_night)
  press_squares(tab, "C5")
  tab.set_storage_full(true)
  press_squares(tab, "D4 E4")
  tab.click("Night after")
  tab.press("s")
  for button in ["Night before", "Undo"] { tab.click(button) }
  expect numbered_beats(tab) == "1 2 3 12"
}

// How the strips say that each beat is marked.
fn marks_in(tab: BrowserTab) -> List<Text> {
  tab.texts(css("[role=tab] > .sr-only")) + tab.texts(css(".numbered, .penciled"))
}

data Steps { undo: List<List<Text>> = [], redo: List<List<Text>> = [] }

// A night is named by its address, and steps by their tab too.
data Model { marks: Map<Text, List<Text>> = Map(), steps: Map<(Int, Text), Steps> = Map() }

fn Model.press(edit self, tabs: [BrowserTab], who: Int, key: Str) {
  (night, before) = (tabs[who].address(), marks_in(tabs[who]))
  tabs[who].press(key)
  var after = marks_in(tabs[who])
  edit steps = @steps.get_or_insert((who, night), Steps {})
  if key == "ctrl+z" {
    after = steps.undo.pop() else return
    steps.redo.push(before)
  } else if key == "ctrl+shift+z" {
    after = steps.redo.pop() else return
    steps.undo.push(before)
  } else if after != before {
    steps = Steps { undo: steps.undo + [before] }
  } else {
    return
  }

  @marks[night] = after
  @steps[(1 - who, night)] = Steps {}
}

fn Model.expect_in(edit self, tab: BrowserTab, who: Int) {
  (night, seen) = (tab.address(), marks_in(tab))
  if not @marks.has(night) { @marks[night] = seen }
  expect @marks.get(night) == seen
  steps = @steps.get((who, night)) else Steps {}
  expect tab.is_disabled("Undo") == steps.undo.is_empty()
  expect tab.is_disabled("Redo") == steps.redo.is_empty()
}

test "wherever two tabs go and whatever they mark, Undo and Redo agree with a list for each night" {
  set_time_limit(180s)
  var rng = random.new(each(1, 2, 3, 4)), model = Model {}
  tabs = [open_page(first_night), open_page(first_night)]
  for _ in 0..90 {
    for who, tab in tabs { model.expect_in(tab, who) }
    who = Int(rng.below(4) == 0)
    tab = tabs[who]
    match rng.below(12) {
      0 => tab.click(
        role(
          :button,
          if tab.address().contains("night=1") { "Night after" } else { "Night before" },
        )
      )
      1 => tab.click(if tab.address().contains("cottage") { "Townhouse" } else { "Cottage" })
      2 => tab.click(css("[role=switch]"))
      3 | 4 => if tab.address() != first_night { tab.back() }
      5 | 6 => model.press(tabs, who, "ctrl+z")
      7 => model.press(tabs, who, "ctrl+shift+z")
      8 => model.press(tabs, who, "e")
      else => model.press(tabs, who, "s")
    }
  }
}
