import test_tabs { BrowserTab, css }
import ./player {
  color_on, description, gold_squares, is_near, numbered_beats, open_page, pencil_squares,
  pick_beat, press_squares, selected_beat, status,
}

with test_tabs

test "until the pencil is put down, it marks squares without numbering them, and the shading follows" {
  tab = open_page()
  press_squares(tab, "C5")
  tab.click("Pencil")
  press_squares(tab, "C4 D4 B4 B4")
  expect numbered_beats(tab) == "1 2 12" and tab.texts(css(".penciled")) == ["3"]
  expect description(tab, "D4") == "D4, Parlor, doorway to E4, maybe 3, shaded"
  expect description(tab, "B4") == "B4, Parlor"
  expect is_near(color_on(tab, "D4", -0.14, 0.0), (255, 241, 201))

  // Footstep 4 is farther from B1 and nearer to E3. That's D4 from C4, or E4 from D4.
  tab.press(".")
  expect gold_squares(tab) == "D4 E4"

  tab.press(",")
  press_squares(tab, "D4")
  tab.press(".")
  expect gold_squares(tab) == "D4"

  tab.click("Pencil")
  press_squares(tab, "D4")
  expect numbered_beats(tab) == "1 2 4 12"
}

test "a right click pencils the square in the middle of the plan" {
  tab = open_page()
  tab.right_click(css("#plan"))
  expect description(tab, "D3") == "D3, Parlor, maybe 2"
}

test "penciling the shaded squares looks ahead until a choice is settled" {
  tab = open_page()
  press_squares(tab, "C5")
  tab.click("Pencil shaded")
  tab.press("s")
  expect selected_beat(tab) == "5" and tab.texts(css(".penciled")) == ["3", "4"]
  expect status(tab) == "Only F3 agrees with the glasses and your marks."
  press_squares(tab, "F3")
  pick_beat(tab, 4)
  expect status(tab) == "Only E4 agrees with the glasses and your marks."
}

test "a wrong turn is a dead end, and says so" {
  tab = open_page()
  press_squares(tab, "C5 C4 D4")
  expect status(tab) == "No square agrees with the glasses and your marks, so a mark is wrong."
  expect tab.is_disabled("Pencil shaded")
  tab.press("s")
  expect tab.count(css(".penciled")) == 0
}

test "a dead end that comes from a hidden pencil mark says so" {
  tab = open_page()
  pencil_squares(tab, "C5", beat: 3)
  pick_beat(tab, 2)
  press_squares(tab, "C5")
  for beat in [2, 3, 4] {
    pick_beat(tab, beat)
    expect status(tab)
      == "Footstep 3's pencil marks are all hidden under other numbers, so a mark is wrong."
  }

  pick_beat(tab, 3)
  tab.click("Erase this beat")
  expect status(tab) == "C4 and D4 agree with the glasses and your marks."
}

// On the manor's third night, footstep 2 has D6, F6, D7 and F7 shaded.
fn manor_with_second_penciled(names: Str) -> BrowserTab {
  tab = open_page("/?house=manor&night=3")
  pencil_squares(tab, names)
  tab
}

fn second_penciled(tab: BrowserTab) -> Text {
  ["E5", "D6", "F6", "D7", "F7"]
    .filter(name => description(tab, name).contains("maybe 2"))
    .join(" ")
}

test "Pencil shaded keeps just the pencil marks that are shaded, as one step to undo" {
  tab = manor_with_second_penciled("D6 F6 E5")
  tab.click("Pencil shaded")
  expect second_penciled(tab) == "D6 F6" and selected_beat(tab) == "3"
  tab.click("Undo")
  expect second_penciled(tab) == "E5 D6 F6" and selected_beat(tab) == "2"
}

test "Pencil shaded moves on from marks that are all shaded, and leaves nothing to undo" {
  tab = manor_with_second_penciled("F7 D6")
  tab.click("Pencil shaded")
  expect second_penciled(tab) == "D6 F7" and selected_beat(tab) == "3"
  tab.click("Undo")
  expect second_penciled(tab) == "F7"
}

test "Pencil shaded leaves marks of which none is shaded, fills a blank beat, and spares a number" {
  set_time_limit(120s)
  tab = manor_with_second_penciled("E5")
  tab.click("Pencil shaded")
  expect second_penciled(tab) == "E5" and selected_beat(tab) == "2"
  expect status(tab)
    == "Footstep 2 is unchanged, since none of its pencil marks agrees with the shading."

  tab.click("Erase this beat")
  tab.click("Pencil shaded")
  expect second_penciled(tab) == "D6 F6 D7 F7"

  pick_beat(tab, 2)
  press_squares(tab, "D7")
  pick_beat(tab, 2)
  expect tab.is_disabled("Pencil shaded")
  tab.press("s")
  expect numbered_beats(tab) == "1 2 30"
    and second_penciled(tab) == ""
    and selected_beat(tab) == "2"
}
