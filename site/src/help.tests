import test_tabs { css }
import ./player { open_page }

with test_tabs

test "the help opens and closes, and the keys do nothing behind it" {
  tab = open_page()
  tab.click("How to play")
  expect tab.is_visible("Reading a glass")
  tab.press("s")
  tab.click("Got it")
  expect not tab.is_visible("Reading a glass") and tab.count(css(".penciled")) == 0
}

test "the help mentions Ink and its key" {
  tab = open_page()
  tab.click("How to play")
  expect tab.screen().contains("Ink, or the key I, numbers every beat")
  tab.click("Keys")
  expect tab.is_visible("Ink in the lone pencil marks")
}

test "the help explains each idea, with a picture that crosses out one mark" {
  tab = open_page()
  tab.click("How to play")
  expect tab.texts(css(".legend > p > b")) == ["A pair.", "No turning back."]
  expect tab.count(css(".legend > [role=img]:has(.cross)")) == 2
  expect tab.texts(css(".pencil:has(.cross)")) == ["8", "6"]
}
