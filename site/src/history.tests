// Each night keeps its own Undo and Redo, until another tab changes it.
import test_tabs { BrowserTab, css }
import ./player { numbered_beats, open_page, press_squares }

with test_tabs

const first_night = "/?house=cottage&night=1"

fn has_no_history(tab: BrowserTab) -> Bool { tab.is_disabled("Undo") and tab.is_disabled("Redo") }

test "Start over can be undone and redone after a look at other nights" {
  set_time_limit(120s)
  tab = open_page(first_night)
  press_squares(tab, "C5 D4 E4 F3")
  tab.click("Start over")
  for control in ["Night after", "Manor", css("[role=switch]")] {
    tab.click(control)
    expect has_no_history(tab)
  }

  for _ in 0..3 { tab.back() }
  expect tab.address() == first_night and tab.is_enabled("Undo")
  tab.click("Undo")
  expect numbered_beats(tab) == "1 2 3 4 5 12"

  for button in ["Night after", "Night before", "Redo"] { tab.click(button) }
  expect numbered_beats(tab) == "1 12"
  tab.reload()
  expect has_no_history(tab)
}

test "another tab ends a night's history while it isn't showing, even if it takes its move back" {
  set_time_limit(120s)
  tab = open_page(first_night)
  press_squares(tab, "C5")
  tab.click("Night after")
  other = open_page(first_night)
  press_squares(other, "D4")
  is_taken_back = each(false, true)
  if is_taken_back { other.click("Undo") }

  tab.click("Night before")
  expect numbered_beats(tab) == if is_taken_back { "1 2 12" } else { "1 2 3 12" }
  expect has_no_history(tab)
}

test "Undo and Redo spare another tab's marks, even if this tab hasn't heard of them yet" {
  set_time_limit(120s)
  tab = open_page(first_night)
  press_squares(tab, "C5 D4 E4")
  theirs = tab.stored(:local, "notebook")
  tab.click("Start over")
  press_squares(tab, "C5 D4")
  tab.click("Undo")

  tab.store(:local, "notebook", theirs, is_heard: false)
  tab.click(each("Undo", "Redo"))
  expect tab.stored(:local, "notebook") == theirs
  expect numbered_beats(tab) == "1 2 3 4 12" and has_no_history(tab)
}

test "each night has its Undo even when nothing can be saved" {
  set_time_limit(120s)
  tab = open_page(first_night)
  press_squares(tab, "C5")
  tab.set_storage_full(true)
  press_squares(tab, "D4 E4")
  tab.click("Night after")
  tab.press("s")
  for button in ["Night before", "Undo"] { tab.click(button) }
  expect numbered_beats(tab) == "1 2 3 12"
}
