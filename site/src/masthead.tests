// The house buttons, the night's name and arrows, and the weather's switch.
import test_tabs { BrowserTab, css, role, wait }
import ./player {
  description, first_storm, numbered_beats, open_page, pick_beat, press_squares, selected_beat,
  solve_first_storm, whole_walk, with_last_night_solved,
}
import ./rules/generator { generate }

with test_tabs

test "the arrows and the house buttons open other nights, each with its own marks and history" {
  tab = open_page()
  press_squares(tab, "C5")
  tab.click("Night after")
  expect tab.address() == "/?house=cottage&night=2" and tab.is_visible("Night 2")
  expect numbered_beats(tab) == "1 12" and selected_beat(tab) == "2" and tab.is_disabled("Undo")

  tab.click("Manor")
  expect numbered_beats(tab) == "1 30" and tab.count(css(".reading")) == 4
  pick_beat(tab, 29)
  tab.click("Cottage")
  expect numbered_beats(tab) == "1 2 12" and selected_beat(tab) == "3"
  tab.back()
  expect numbered_beats(tab) == "1 30"
}

test "a solved night is counted and skipped, and leaving it ends the replay" {
  tab = open_page()
  expect tab.count(css(".tally")) == 0
  press_squares(tab, whole_walk)
  expect tab.texts(css("[aria-pressed=true] .tally")) == ["1 solved"]

  tab.click("Next night")
  wait(2s)
  expect tab.is_visible("Night 2") and selected_beat(tab) == "2"
  tab.click("Townhouse")
  expect tab.is_visible("Night 1")
  tab.click("Cottage 1 solved")
  expect tab.is_visible("Night 2")
}

fn tooltip_of(tab: BrowserTab, button: Str) -> Text {
  tab.hover(button)
  wait(1s)
  tab.texts(role(:tooltip)).join("")
}

test "a house's tooltip has its footsteps, and its solved nights in the weather that's showing" {
  tab = with_last_night_solved()
  expect tooltip_of(tab, "Cottage 1 solved") == "12 footsteps, 1 night solved"
  expect tooltip_of(tab, "Manor") == "30 footsteps, 0 nights solved"
  tab.click("Stormy")
  expect tooltip_of(tab, "Cottage") == "12 footsteps, 0 nights solved"
}

test "Next night, the arrows and the house buttons keep the weather" {
  set_time_limit(120s)
  tab = open_page(first_storm)
  solve_first_storm(tab)
  for (button, house, night) in [
    ("Next night", "cottage", 2), ("Night after", "cottage", 3), ("Night before", "cottage", 2),
    ("Manor", "manor", 1), ("Cottage 1 solved", "cottage", 2),
  ] {
    tab.click(button)
    expect tab.address() == "/?house={house}&night={night}&weather=storm"
  }
}

test "the switch opens the first unsolved night in the other weather, which has its own progress" {
  set_time_limit(120s)
  tab = open_page("/?house=cottage&night=1")
  press_squares(tab, whole_walk)
  expect not tab.is_checked(role(:switch, "Stormy")) and tab.count(css(".tally, .paw")) == 2

  tab.click("Stormy")
  expect tab.address() == first_storm and tab.is_checked(role(:switch, "Stormy"))
  expect numbered_beats(tab) == "1 12" and tab.count(css(".penciled, .tally, .paw")) == 0

  // The keys go on working while the switch has the focus.
  tab.press("p")
  square = generate(:cottage, 1, :storm).walk[5].name()
  press_squares(tab, square)
  tab.click("Night after")
  expect tab.address() == "/?house=cottage&night=2&weather=storm"

  tab.click("Stormy")
  expect tab.address() == "/?house=cottage&night=2" and tab.is_visible("Cottage 1 solved")
  tab.back()
  expect tab.is_checked(role(:switch, "Stormy")) and tab.count(css(".tally")) == 0

  tab.visit("/")
  expect tab.address() == first_storm and description(tab, square).contains("maybe 2")
}

fn spoken_name(tab: BrowserTab) -> Text { tab.texts(css(".night span")).join("") }

test "the night's name says its weather, and whether it has been solved" {
  set_time_limit(120s)
  tab = open_page(first_storm)
  expect spoken_name(tab) == "Night 1, stormy, not solved"
  solve_first_storm(tab)
  tab.click("Start over")
  expect spoken_name(tab) == "Night 1, stormy, solved"
  tab.click("Stormy")
  expect spoken_name(tab) == "Night 1, calm, not solved"
}
