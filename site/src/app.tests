import test_tabs { css }
import ./player { color_on, is_near, numbered_beats, open_page, tap_square }

with test_tabs

test "the plan shows the cottage's walls, doorways and glasses" {
  tab = open_page()
  plaster = (207, 200, 184)
  expect is_near(color_on(tab, "D1", 0.5, 0.0), plaster)
  expect not is_near(color_on(tab, "D2", 0.5, 0.0), plaster)
  expect is_near(color_on(tab, "E2", 0.0, 0.5), plaster)
  expect not is_near(color_on(tab, "F2", 0.0, 0.5), plaster)

  expect is_near(color_on(tab, "A5", -0.16, 0.0), (108, 196, 255))
  expect is_near(color_on(tab, "B1", -0.16, 0.0), (255, 143, 191))
  expect is_near(color_on(tab, "E3", -0.16, 0.0), (127, 224, 163))
}

test "the help opens and closes, and the keys do nothing behind it" {
  tab = open_page()
  tab.click("How to play")
  expect tab.is_visible("Reading a glass")
  tab.press("s")
  tab.click("Got it")
  expect not tab.is_visible("Reading a glass") and tab.count(css(".penciled")) == 0
}

test "the help mentions Ink and its key" {
  tab = open_page()
  tab.click("How to play")
  expect tab.screen().contains("Ink, or the key I, numbers every beat")
  tab.click("Keys")
  expect tab.is_visible("Ink in the lone pencil marks")
}

test "the help explains each idea, with a picture that crosses out one mark" {
  tab = open_page()
  tab.click("How to play")
  expect tab.texts(css(".legend > p > b")) == ["A pair.", "No turning back."]
  expect tab.count(css(".legend > [role=img]:has(.cross)")) == 2
  expect tab.texts(css(".pencil:has(.cross)")) == ["8", "6"]
}

test "the largest house fits a phone, where a tap numbers a square and the strips follow" {
  tab = open_page("/?house=manor")
  tab.resize(360, 740, pixel_ratio: 2.0)
  expect not tab.overflows_horizontally(css("html"))

  for _ in 0..25 { tab.press(".") }
  selected = tab.bounding_box(css("[role=tab][aria-selected=true]"))
  expect 0.0 < selected.x and selected.x + selected.width < 360.0

  tap_square(tab, "F3")
  expect numbered_beats(tab) == "1 27 30"
}

test "random presses never break the page" {
  set_time_limit(180s)
  open_page().run_random_steps(60)
}

test "the sound stays off after a reload" {
  tab = open_page()
  tab.click("Turn the sound off")
  tab.reload()
  tab.click("Turn the sound on")
  expect tab.is_visible("Turn the sound off")
}
