import test_tabs
import ./player { color_on, is_near, open_page }

with test_tabs

test "the plan shows the cottage's walls, doorways and glasses" {
  tab = open_page()
  plaster = (207, 200, 184)
  expect is_near(color_on(tab, "D1", 0.5, 0.0), plaster)
  expect not is_near(color_on(tab, "D2", 0.5, 0.0), plaster)
  expect is_near(color_on(tab, "E2", 0.0, 0.5), plaster)
  expect not is_near(color_on(tab, "F2", 0.0, 0.5), plaster)

  expect is_near(color_on(tab, "A5", -0.16, 0.0), (108, 196, 255))
  expect is_near(color_on(tab, "B1", -0.16, 0.0), (255, 143, 191))
  expect is_near(color_on(tab, "E3", -0.16, 0.0), (127, 224, 163))
}
