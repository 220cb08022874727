// The pencil and Pencil shaded on the page.
import test_tabs { BrowserTab, css }
import ./player {
  color_on, description, gold_squares, is_near, numbered_beats, open_page, pencil_squares,
  pick_beat, point_at, press_squares, selected_beat, spoken_beat, status,
}

with test_tabs

test "until the pencil is put down, it marks squares without numbering them, and the shading follows" {
  tab = open_page()
  press_squares(tab, "C5")
  tab.click("Pencil")
  press_squares(tab, "C4 D4 B4 B4")
  expect numbered_beats(tab) == "1 2 12" and tab.texts(css(".penciled")) == ["3"]
  expect description(tab, "D4") == "D4, Parlor, doorway to E4, maybe 3, shaded"
  expect description(tab, "B4") == "B4, Parlor"
  expect is_near(color_on(tab, "D4", -0.14, 0.0), (255, 241, 201))

  // Footstep 4 is farther from B1 and nearer to E3. That's D4 from C4, or E4 from D4.
  tab.press(".")
  expect gold_squares(tab) == "D4 E4"

  tab.press(",")
  press_squares(tab, "D4")
  tab.press(".")
  expect gold_squares(tab) == "D4"

  tab.click("Pencil")
  press_squares(tab, "D4")
  expect numbered_beats(tab) == "1 2 4 12"
}

test "a right click pencils the square in the middle of the plan" {
  tab = open_page()
  tab.right_click(css("#plan"))
  expect description(tab, "D3") == "D3, Parlor, maybe 2"
}

test "Shift pencils a square, with a click or with Enter" {
  tab = open_page()
  point_at(tab, "C5")
  tab.key_down("shift")
  tab.pointer_down()
  tab.pointer_up()
  tab.key_up("shift")
  expect spoken_beat(tab, 2).ends_with(" penciled on C5")

  for key in ["up", "shift+enter"] { tab.press(key) }
  expect selected_beat(tab) == "2" and spoken_beat(tab, 2).ends_with(" penciled on C4 and C5")
}

test "penciling the shaded squares looks ahead until a choice is settled" {
  tab = open_page()
  press_squares(tab, "C5")
  tab.click("Pencil shaded")
  tab.press("s")
  expect selected_beat(tab) == "5" and tab.texts(css(".penciled")) == ["3", "4"]
  expect status(tab) == "Only F3 agrees with the glasses and your marks."
  press_squares(tab, "F3")
  pick_beat(tab, 4)
  expect status(tab) == "Only E4 agrees with the glasses and your marks."
}

// On the manor's third night, footstep 2 has D6, F6, D7 and F7 shaded.
fn manor_with_second_penciled(names: Str) -> BrowserTab {
  tab = open_page("/?house=manor&night=3")
  pencil_squares(tab, names)
  tab
}

fn second_penciled(tab: BrowserTab) -> Text {
  ["E5", "D6", "F6", "D7", "F7"]
    .filter(name => description(tab, name).contains("maybe 2"))
    .join(" ")
}

test "Pencil shaded keeps just the pencil marks that are shaded, as one step to undo" {
  tab = manor_with_second_penciled("D6 F6 E5")
  tab.click("Pencil shaded")
  expect second_penciled(tab) == "D6 F6" and selected_beat(tab) == "3"
  tab.click("Undo")
  expect second_penciled(tab) == "E5 D6 F6" and selected_beat(tab) == "2"
}

test "Pencil shaded moves on from marks that are all shaded, and leaves nothing to undo" {
  tab = manor_with_second_penciled("F7 D6")
  tab.click("Pencil shaded")
  expect second_penciled(tab) == "D6 F7" and selected_beat(tab) == "3"
  tab.click("Undo")
  expect second_penciled(tab) == "F7"
}

test "Pencil shaded leaves marks of which none is shaded, fills a blank beat, and spares a number" {
  set_time_limit(120s)
  tab = manor_with_second_penciled("E5")
  tab.click("Pencil shaded")
  expect second_penciled(tab) == "E5" and selected_beat(tab) == "2"
  expect status(tab)
    == "Footstep 2 is unchanged, since none of its pencil marks agrees with the shading."

  tab.click("Erase this beat")
  tab.click("Pencil shaded")
  expect second_penciled(tab) == "D6 F6 D7 F7"

  pick_beat(tab, 2)
  press_squares(tab, "D7")
  pick_beat(tab, 2)
  expect tab.is_disabled("Pencil shaded")
  tab.press("s")
  expect numbered_beats(tab) == "1 2 30"
    and second_penciled(tab) == ""
    and selected_beat(tab) == "2"
}
