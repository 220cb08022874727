// A tooltip never gets between the mouse and what it's moving to.
import test_tabs { BrowserTab, css, role, wait }
import ./player { open_page, pencil_squares, status }

with test_tabs

fn rest_on(tab: BrowserTab, target: Str) {
  tab.hover(target)
  wait(1s)
  expect tab.count(role(:tooltip)) == 1
}

// The step that moves the pointer fails if something is in the way.
fn move_and_click(tab: BrowserTab, from: Str, to: Str) {
  rest_on(tab, role(:button, from))
  box = tab.bounding_box(role(:button, to))
  expect not tab.bounding_box(role(:tooltip)).overlaps(box)
  tab.point_at(role(:button, to), box.width / 2.0, box.height / 2.0)
  tab.pointer_down()
  tab.pointer_up()
}

test "the tool under one whose tooltip shows is in sight, and works at the first click" {
  tab = open_page()
  tab.resize(1366, 650)
  pencil_squares(tab, "C5")
  move_and_click(tab, "Ink", "Hint")
  expect status(tab) == "Footstep 2 can only be on C5."
  move_and_click(tab, "Pencil", "Undo")
  expect tab.count(css(".penciled")) == 0
}
