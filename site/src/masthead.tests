import test_tabs { BrowserTab, css, open_tab, role, wait }
import ./player {
  numbered_beats, open_page, pick_beat, press_squares, selected_beat, status, whole_walk,
  with_last_night_solved,
}

with test_tabs

test "each house and night has its own address, marks and history" {
  tab = open_page()
  press_squares(tab, "C5")
  tab.click("Night after")
  expect tab.address() == "/?house=cottage&night=2" and tab.is_visible("Night 2")
  expect numbered_beats(tab) == "1 12" and selected_beat(tab) == "2" and tab.is_disabled("Undo")

  tab.click("Manor")
  expect numbered_beats(tab) == "1 30" and tab.count(css(".reading")) == 4
  pick_beat(tab, 29)
  tab.click("Cottage")
  expect numbered_beats(tab) == "1 2 12" and selected_beat(tab) == "3"
  tab.back()
  expect numbered_beats(tab) == "1 30"
}

test "the page opens on the puzzle that was played last" {
  tab = open_page("/?house=cottage&night=2")
  press_squares(tab, "A5")
  tab.visit("/")
  expect tab.address() == "/?house=cottage&night=2" and numbered_beats(tab) == "1 2 12"
}

test "an address that makes no sense gets the first night" {
  tab = open_page(each("/?house=igloo&night=0", "/?night=10000", "/?night=x"))
  expect tab.is_visible("Night 1") and tab.is_disabled("Night before")
  expect status(tab).ends_with("understood, so this is the cottage's night 1.")
  pick_beat(tab, 2)
  expect status(tab) == "Only C5 agrees with the glasses and your marks."
}

test "a solved night is counted and skipped, and leaving it ends the replay" {
  tab = open_page()
  expect tab.count(css(".tally")) == 0
  press_squares(tab, whole_walk)
  expect tab.texts(css("[aria-pressed=true] .tally")) == ["1 solved"]

  tab.click("Next night")
  wait(2s)
  expect tab.is_visible("Night 2") and selected_beat(tab) == "2"
  tab.click("Townhouse")
  expect tab.is_visible("Night 1")
  tab.click("Cottage 1 solved")
  expect tab.is_visible("Night 2")
}

fn tooltip_of(tab: BrowserTab, button: Str) -> Text {
  tab.hover(button)
  wait(1s)
  tab.texts(role(:tooltip)).join("")
}

test "a house's tooltip has its footsteps, and its solved nights in the weather that's showing" {
  tab = with_last_night_solved()
  expect tooltip_of(tab, "Cottage 1 solved") == "12 footsteps, 1 night solved"
  expect tooltip_of(tab, "Manor") == "30 footsteps, 0 nights solved"
  tab.click("Stormy")
  expect tooltip_of(tab, "Cottage") == "12 footsteps, 0 nights solved"
}

test "a first visit gets an address that names its puzzle" {
  expect open_page().address() == "/?house=cottage&night=1"
}

test "however a puzzle was reached, its address shows it to a friend who's playing another" {
  set_time_limit(120s)
  tab = open_page(
    each("/", "/?from=a-friend", "/?house=townhouse", "/?night=3", "/?house=&night=x")
  )
  friend = open_tab("/?house=manor&night=7", browser: "friend")
  friend.press("s")
  for step in 0..4 {
    match step {
      0 => {}
      1 => tab.click("Night after")
      2 => tab.back()
      else => tab.click("Manor")
    }

    friend.visit(tab.address())
    expect friend.texts(css(".night, .cell")) == tab.texts(css(".night, .cell"))
  }
}

test "a mistyped link is replaced, and the panel says which part wasn't understood" {
  tab = open_page("/?house=manor&night=10000")
  expect tab.address() == "/?house=manor&night=1" and numbered_beats(tab) == "1 30"
  expect status(tab) == "The link's night wasn't understood, so this is the manor's night 1."

  tab.visit("/?house=castle&night=3")
  expect tab.address() == "/?house=cottage&night=3" and tab.is_visible("Night 3")
  expect status(tab) == "The link's house wasn't understood, so this is the cottage's night 3."

  tab.visit("/?house=manor")
  expect tab.address() == "/?house=manor&night=1" and not status(tab).contains("understood")
}

test "any address ends up naming the puzzle that's shown, and each part that was misread is named" {
  set_time_limit(120s)

  // Each is a part of an address, what it opens, and whether it's misread.
  (house_part, house, is_bad_house) = each(
    ("", "cottage", false),
    ("house=cottage", "cottage", false),
    ("house=townhouse", "townhouse", false),
    ("house=", "cottage", true),
    ("house=Manor", "cottage", true),
  )

  tab = open_page()
  for (night_part, night, is_bad_night) in [
    ("", 1, false), ("night=1", 1, false), ("night=9999", 9999, false), ("night=", 1, true),
    ("night=0", 1, true), ("night=-3", 1, true), ("night=10000", 1, true), ("night=3.", 1, true),
    ("night=99999999999999999999", 1, true),
  ] {
    tab.visit("/?{house_part}&{night_part}")
    expect tab.address() == "/?house={house}&night={night}" and tab.is_visible("Night {night}")
    expect tab.texts(css("header [aria-pressed=true]")).join("").lower_ascii() == house

    (complaint, _) = status(tab).cut(',')
    expect complaint.contains("understood") == (is_bad_house or is_bad_night)
    expect complaint.contains("house") == is_bad_house
    expect complaint.contains("night") == is_bad_night
  }
}

test "a good link is left just as it is" {
  address = "/?night=03&house=manor&from=a-friend"
  tab = open_page(address)
  expect tab.address() == address
  expect status(tab) == "D6, F6, D7 and F7 agree with the glasses and your marks."
}
