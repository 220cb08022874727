// Stormy nights on the page, and how they keep apart from the calm ones.
import test_tabs { BrowserTab, css, role }
import ./player {
  description, numbered_beats, open_page, penciled_beats, press_squares, status, strip, whole_walk,
}
import ./rules/generator { generate }
import ./rules/levels { Level }
import ./rules/puzzle { Puzzle }
import ./rules/samples { names, signs }

with test_tabs

const first_storm = "/?house=cottage&night=1&weather=storm"

fn shows(tab: BrowserTab, puzzle: Puzzle) -> Bool {
  glasses = puzzle.clues.glasses
  List.filled_by(glasses.size, index => strip(tab, index)) == glasses.map(glass => signs(glass))
}

fn solve_first_storm(tab: BrowserTab) {
  press_squares(tab, names(generate(:cottage, 1, :storm).walk[1..11]))
}

test "a stormy link is left as it is, and the browser makes the puzzle that's pinned" {
  set_time_limit(120s)
  (level, night) = (each(Level.all), each(1, 9999))
  address = "/?house={level.name}&night={night}&weather=storm"
  tab = open_page(address)
  expect tab.address() == address and shows(tab, generate(level, night, :storm))
}

test "a weather that isn't understood is calm, and the panel names just the parts that weren't" {
  set_time_limit(120s)
  tab = open_page("/?house=manor&night=3&weather=hail")
  expect tab.address() == "/?house=manor&night=3" and shows(tab, generate(:manor, 3, :calm))
  expect names(generate(:manor, 3, :calm).walk).starts_with("E7 D7 D6")
  expect status(tab) == "The link's weather wasn't understood, so this is the manor's calm night 3."

  tab.visit("/?house=castle&night=3&weather=storm")
  expect tab.address() == "/?house=cottage&night=3&weather=storm"
  expect shows(tab, generate(:cottage, 3, :storm))
  expect status(tab)
    == "The link's house wasn't understood, so this is the cottage's stormy night 3."

  for (given, settled, misread) in [
    ("weather=storm", "house=cottage&night=1&weather=storm", ""),
    ("weather=calm", "house=cottage&night=1", ""),
    ("weather=calm&house=manor&night=2", "weather=calm&house=manor&night=2", ""),
    ("weather=", "house=cottage&night=1", "weather wasn't"),
    ("house=manor&night=2&weather=Storm", "house=manor&night=2", "weather wasn't"),
    ("house=manor&night=0&weather=storm", "house=manor&night=1&weather=storm", "night wasn't"),
    ("night=x&weather=stormy", "house=cottage&night=1", "night and weather weren't"),
    ("house=&night=&weather=", "house=cottage&night=1", "house, night and weather weren't"),
  ] {
    tab.visit("/?{given}")
    expect tab.address() == "/?{settled}"
    expect status(tab).contains("understood") == (misread != "")
    expect misread == "" or status(tab).starts_with("The link's {misread} understood")
  }
}

test "only an address with no house, night or weather resumes the last puzzle, in its weather" {
  set_time_limit(120s)
  last = "/?house=townhouse&night=4&weather=storm"
  tab = open_page(last)
  tab.press("s")
  for (given, settled) in [
    ("/", last),
    ("/?from=a-friend", last),
    ("/?weather=storm", first_storm),
    ("/?weather=calm", "/?house=cottage&night=1"),
    ("/?night=4", "/?house=cottage&night=4"),
  ] {
    tab.visit(given)
    expect tab.address() == settled
  }

  tab.press("s")
  tab.visit("/")
  expect tab.address() == "/?house=cottage&night=4"
}

test "Next night, the arrows and the house buttons keep the weather" {
  set_time_limit(120s)
  tab = open_page(first_storm)
  solve_first_storm(tab)
  for (button, house, night) in [
    ("Next night", "cottage", 2), ("Night after", "cottage", 3), ("Night before", "cottage", 2),
    ("Manor", "manor", 1), ("Cottage 1 solved", "cottage", 2),
  ] {
    tab.click(button)
    expect tab.address() == "/?house={house}&night={night}&weather=storm"
  }
}

test "each weather has its own marks, paw and count, through reloads and other tabs" {
  set_time_limit(120s)
  (calm, stormy, other) = (open_page(), open_page(first_storm), open_page(first_storm))
  calm.press("s")
  expect penciled_beats(calm) == "2" and penciled_beats(stormy) == ""

  solve_first_storm(stormy)
  expect calm.is_enabled("Undo")
  for _ in 0..2 {
    expect other.texts(css(".tally")) == ["1 solved"] and other.count(css(".paw, .finale")) == 2
    expect calm.count(css(".tally, .paw, .finale")) == 0 and penciled_beats(calm) == "2"
    for tab in [calm, other] { tab.reload() }
  }
}

test "a save from before the storms is a calm night, and that page's saves leave the storms be" {
  set_time_limit(120s)
  tab = open_page(first_storm)
  tab.press("s")
  tab.store(
    :local,
    "notebook",
    `{"entries":[{"case":{"level":"cottage","night":1},"is_solved":true,`
      + `"marks":["blank",{"numbered":{"x":2,"y":4}}]}]}`,
  )

  tab.reload()
  expect numbered_beats(tab) == "1 12" and penciled_beats(tab) == "2"
  expect tab.count(css(".tally, .paw")) == 0

  tab.visit("/?house=cottage&night=1")
  expect numbered_beats(tab) == "1 2 12" and tab.count(css(".tally, .paw")) == 2
}

test "the switch opens the first unsolved night in the other weather, which has its own progress" {
  set_time_limit(120s)
  tab = open_page("/?house=cottage&night=1")
  press_squares(tab, whole_walk)
  expect not tab.is_checked(role(:switch, "Stormy")) and tab.count(css(".tally, .paw")) == 2

  tab.click("Stormy")
  expect tab.address() == first_storm and tab.is_checked(role(:switch, "Stormy"))
  expect numbered_beats(tab) == "1 12" and tab.count(css(".penciled, .tally, .paw")) == 0

  // The keys go on working while the switch has the focus.
  tab.press("p")
  square = generate(:cottage, 1, :storm).walk[5].name()
  press_squares(tab, square)
  tab.click("Night after")
  expect tab.address() == "/?house=cottage&night=2&weather=storm"

  tab.click("Stormy")
  expect tab.address() == "/?house=cottage&night=2" and tab.is_visible("Cottage 1 solved")
  tab.back()
  expect tab.is_checked(role(:switch, "Stormy")) and tab.count(css(".tally")) == 0

  tab.visit("/")
  expect tab.address() == first_storm and description(tab, square).contains("maybe 2")
}

fn spoken_name(tab: BrowserTab) -> Text { tab.texts(css(".night span")).join("") }

test "the night's name says its weather, and whether it has been solved" {
  set_time_limit(120s)
  tab = open_page(first_storm)
  expect spoken_name(tab) == "Night 1, stormy, not solved"
  solve_first_storm(tab)
  tab.click("Start over")
  expect spoken_name(tab) == "Night 1, stormy, solved"
  tab.click("Stormy")
  expect spoken_name(tab) == "Night 1, calm, not solved"
}
