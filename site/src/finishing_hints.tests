// A hint that asks for pencil marks to be made or rubbed out is under way until they all have been.
import test_tabs { BrowserTab }
import ./player {
  open_page, ordered_squares, pencil_squares, pick_beat, press_squares, selected_beat, status,
}

with test_tabs

const four_squares =
  "Footstep 2 is on one of D6, F6, D7 and F7. Pencil those in, and look at the beats beside it."

const four_agree = "D6, F6, D7 and F7 agree with the glasses and your marks."
const blame = "Footstep 2 wasn't on any of the squares that you've penciled for it."

fn manor_with_hint() -> BrowserTab {
  tab = open_page("/?house=manor&night=3")
  tab.set_reduced_motion(true)
  pick_beat(tab, 29)
  press_squares(tab, "B6")
  tab.click("Hint")
  expect status(tab) == four_squares
  tab
}

test "a hint stays, and Hint brings it back, until its last square is penciled" {
  set_time_limit(120s)
  tab = manor_with_hint()
  pencil_squares(tab, "D6")
  expect status(tab) == four_squares
  tab.click("Hint")
  expect status(tab) == four_squares

  pick_beat(tab, 10)
  expect status(tab) != four_squares
  tab.click("Hint")
  expect selected_beat(tab) == "2"
  for name in ["F7", "D7", "F6"] {
    expect status(tab) == four_squares
    pencil_squares(tab, name)
  }

  expect status(tab) == four_agree
  tab.click("Hint")
  expect status(tab).starts_with("Footstep 28 ")
}

test "penciling the true square first doesn't make Hint give it away" {
  tab = manor_with_hint()
  pencil_squares(tab, "D7")
  tab.click("Hint")
  expect status(tab) == four_squares
}

test "a pencil mark that the hint didn't ask for ends it" {
  tab = manor_with_hint()
  pencil_squares(tab, "D6 E5")
  expect status(tab) == four_agree
  tab.click("Hint")
  expect status(tab) == blame
}

test "a hint to rub out two pencil marks stays until both have gone" {
  set_time_limit(120s)
  tab = open_page("/?house=cottage&night=5&weather=storm")
  tab.set_reduced_motion(true)
  for _ in 0..7 {
    tab.click("Hint")
    said = status(tab)
    if said.contains("can only be on") {
      press_squares(tab, ordered_squares(said))
    } else {
      pencil_squares(tab, ordered_squares(said))
    }
  }

  eighth = "Footstep 11 is on one of C2 and B4. Rub out its pencil marks on C3 and C4, and look at the beats beside it."
  tab.click("Hint")
  expect status(tab) == eighth
  pencil_squares(tab, "C4")
  expect status(tab) == eighth
  pencil_squares(tab, "C3")
  expect status(tab) == "C2 and B4 agree with the glasses and your marks."
}
