import test_tabs { css }
import ./player { color_on, open_page }
import ./rules/levels { Level }

with test_tabs

// A page test's tab doesn't play CSS animations, so test/storm.mjs watches the rain fall.
test "it rains only on a stormy night, and never shows through the floor" {
  set_time_limit(120s)
  tab = open_page("/?house=cottage&night=1&weather=storm")
  expect tab.count(css(".rain")) == 2
  expect Level.cottage.house()
    .floor()
    .all(square => color_on(tab, square.name(), 0.3, 0.3).a == 255)
  tab.click("Stormy")
  expect tab.count(css(".rain")) == 0
}
