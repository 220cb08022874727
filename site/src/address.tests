// Which puzzle an address opens, and how a bad one is repaired. How long the panel's word about it
// lasts is tested in message.tests.
import test_tabs { BrowserTab, css, open_tab }
import ./player { first_storm, numbered_beats, open_page, pick_beat, press_squares, status, strip }
import ./rules/generator { generate }
import ./rules/puzzle { Puzzle }
import ./rules/samples { names, signs }

with test_tabs

test "a first visit gets an address that names its puzzle" {
  expect open_page().address() == "/?house=cottage&night=1"
}

test "a good link is left just as it is" {
  address = "/?night=03&house=manor&from=a-friend"
  tab = open_page(address)
  expect tab.address() == address
  expect status(tab) == "D6, F6, D7 and F7 agree with the glasses and your marks."
}

fn shows(tab: BrowserTab, puzzle: Puzzle) -> Bool {
  glasses = puzzle.clues.glasses
  List.filled_by(glasses.size, index => strip(tab, index)) == glasses.map(glass => signs(glass))
}

test "a stormy link is left as it is, and the browser makes the puzzle that's pinned" {
  set_time_limit(120s)
  (level, night) = (each(Level.all), each(1, 9999))
  address = "/?house={level.name}&night={night}&weather=storm"
  tab = open_page(address)
  expect tab.address() == address and shows(tab, generate(level, night, :storm))
}

test "however a puzzle was reached, its address shows it to a friend who's playing another" {
  set_time_limit(120s)
  tab = open_page(
    each("/", "/?from=a-friend", "/?house=townhouse", "/?night=3", "/?house=&night=x")
  )
  friend = open_tab("/?house=manor&night=7", browser: "friend")
  friend.press("s")
  for step in 0..4 {
    match step {
      0 => {}
      1 => tab.click("Night after")
      2 => tab.back()
      else => tab.click("Manor")
    }

    friend.visit(tab.address())
    expect friend.texts(css(".night, .cell")) == tab.texts(css(".night, .cell"))
  }
}

test "the page opens on the puzzle that was played last" {
  tab = open_page("/?house=cottage&night=2")
  press_squares(tab, "A5")
  tab.visit("/")
  expect tab.address() == "/?house=cottage&night=2" and numbered_beats(tab) == "1 2 12"
}

test "only an address with no house, night or weather resumes the last puzzle, in its weather" {
  set_time_limit(120s)
  last = "/?house=townhouse&night=4&weather=storm"
  tab = open_page(last)
  tab.press("s")
  for (given, settled) in [
    ("/", last),
    ("/?from=a-friend", last),
    ("/?weather=storm", first_storm),
    ("/?weather=calm", "/?house=cottage&night=1"),
    ("/?night=4", "/?house=cottage&night=4"),
  ] {
    tab.visit(given)
    expect tab.address() == settled
  }

  tab.press("s")
  tab.visit("/")
  expect tab.address() == "/?house=cottage&night=4"
}

test "an address that makes no sense gets the first night" {
  tab = open_page(each("/?house=igloo&night=0", "/?night=10000", "/?night=x"))
  expect tab.is_visible("Night 1") and tab.is_disabled("Night before")
  expect status(tab).ends_with("understood, so this is the cottage's night 1.")
  pick_beat(tab, 2)
  expect status(tab) == "Only C5 agrees with the glasses and your marks."
}

test "a mistyped link is replaced, and the panel says which part wasn't understood" {
  tab = open_page("/?house=manor&night=10000")
  expect tab.address() == "/?house=manor&night=1" and numbered_beats(tab) == "1 30"
  expect status(tab) == "The link's night wasn't understood, so this is the manor's night 1."

  tab.visit("/?house=castle&night=3")
  expect tab.address() == "/?house=cottage&night=3" and tab.is_visible("Night 3")
  expect status(tab) == "The link's house wasn't understood, so this is the cottage's night 3."

  tab.visit("/?house=manor")
  expect tab.address() == "/?house=manor&night=1" and not status(tab).contains("understood")
}

test "any address ends up naming the puzzle that's shown, and each part that was misread is named" {
  set_time_limit(120s)

  // Each is a part of an address, what it opens, and whether it's misread.
  (house_part, house, is_bad_house) = each(
    ("", "cottage", false),
    ("house=cottage", "cottage", false),
    ("house=townhouse", "townhouse", false),
    ("house=", "cottage", true),
    ("house=Manor", "cottage", true),
  )

  tab = open_page()
  for (night_part, night, is_bad_night) in [
    ("", 1, false), ("night=1", 1, false), ("night=9999", 9999, false), ("night=", 1, true),
    ("night=0", 1, true), ("night=-3", 1, true), ("night=10000", 1, true), ("night=3.", 1, true),
    ("night=99999999999999999999", 1, true),
  ] {
    tab.visit("/?{house_part}&{night_part}")
    expect tab.address() == "/?house={house}&night={night}" and tab.is_visible("Night {night}")
    expect tab.texts(css("header [aria-pressed=true]")).join("").lower_ascii() == house

    (complaint, _) = status(tab).cut(',')
    expect complaint.contains("understood") == (is_bad_house or is_bad_night)
    expect complaint.contains("house") == is_bad_house
    expect complaint.contains("night") == is_bad_night
  }
}

test "a weather that isn't understood is calm, and the panel names just the parts that weren't" {
  set_time_limit(120s)
  tab = open_page("/?house=manor&night=3&weather=hail")
  expect tab.address() == "/?house=manor&night=3" and shows(tab, generate(:manor, 3, :calm))
  expect names(generate(:manor, 3, :calm).walk).starts_with("E7 D7 D6")
  expect status(tab) == "The link's weather wasn't understood, so this is the manor's calm night 3."

  tab.visit("/?house=castle&night=3&weather=storm")
  expect tab.address() == "/?house=cottage&night=3&weather=storm"
  expect shows(tab, generate(:cottage, 3, :storm))
  expect status(tab)
    == "The link's house wasn't understood, so this is the cottage's stormy night 3."

  for (given, settled, misread) in [
    ("weather=storm", "house=cottage&night=1&weather=storm", ""),
    ("weather=calm", "house=cottage&night=1", ""),
    ("weather=calm&house=manor&night=2", "weather=calm&house=manor&night=2", ""),
    ("weather=", "house=cottage&night=1", "weather wasn't"),
    ("house=manor&night=2&weather=Storm", "house=manor&night=2", "weather wasn't"),
    ("house=manor&night=0&weather=storm", "house=manor&night=1&weather=storm", "night wasn't"),
    ("night=x&weather=stormy", "house=cottage&night=1", "night and weather weren't"),
    ("house=&night=&weather=", "house=cottage&night=1", "house, night and weather weren't"),
  ] {
    tab.visit("/?{given}")
    expect tab.address() == "/?{settled}"
    expect status(tab).contains("understood") == (misread != "")
    expect misread == "" or status(tab).starts_with("The link's {misread} understood")
  }
}
