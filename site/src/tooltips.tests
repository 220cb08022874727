// A tooltip never gets between the mouse and what it's moving to.
import test_tabs { BrowserTab, css, role, wait }
import ./player { open_page, pencil_squares, status }

with test_tabs

fn rest_on(tab: BrowserTab, target: Str) {
  tab.hover(target)
  wait(1s)
  expect tab.count(role(:tooltip)) == 1
}

// The step that moves the pointer fails if something is in the way.
fn move_and_click(tab: BrowserTab, from: Str, to: Str) {
  rest_on(tab, role(:button, from))
  box = tab.bounding_box(role(:button, to))
  expect not tab.bounding_box(role(:tooltip)).overlaps(box)
  tab.point_at(role(:button, to), box.width / 2.0, box.height / 2.0)
  tab.pointer_down()
  tab.pointer_up()
}

test "the tool under one whose tooltip shows is in sight, and works at the first click" {
  tab = open_page()
  tab.resize(1366, 650)
  pencil_squares(tab, "C5")
  move_and_click(tab, "Ink", "Hint")
  expect status(tab) == "Footstep 2 can only be on C5."
  move_and_click(tab, "Pencil", "Undo")
  expect tab.count(css(".penciled")) == 0
}

// Moves onto whatever the tooltip covers of each target, which has to be reached and come to light.
fn expect_to_reach(tab: BrowserTab, owner: Str, targets: [Str]) {
  tip = tab.bounding_box(role(:tooltip))
  for target in targets {
    box = tab.bounding_box(css(target))
    if not tip.overlaps(box) { continue }
    x = (max(tip.x, box.x) + min(tip.x + tip.width, box.x + box.width)) / 2.0
    y = (max(tip.y, box.y) + min(tip.y + tip.height, box.y + box.height)) / 2.0
    tab.point_at(css(target), x - box.x, y - box.y)
    wait(500ms)
    expect tab.count(role(:tooltip)) == 0 or tab.bounding_box(role(:tooltip)) != tip
    rest_on(tab, owner)
  }
}

test "no tooltip covers a tool, or keeps the mouse from anything else, at any promised size" {
  set_time_limit(120s)
  tab = open_page("/?house=manor&night=2")
  (width, height) = each((1366, 650), (844, 390), (390, 664))
  tab.resize(width, height)
  for key in ["s", "s", "ctrl+z", ","] { tab.press(key) }
  owners = [
    "Pencil", "Pencil shaded", "Ink", "Undo", "Redo", "Erase this beat", "Start over", "Hint",
    "Cottage", "Townhouse", "Manor", "Night before", "Night after", "Turn the sound off",
    "How to play",
  ].map(name => role(:button, name)) + [css(".weather")]

  expect owners.size == tab.count(css("[data-tip]"))
  for owner in owners {
    rest_on(tab, owner)
    tip = tab.bounding_box(role(:tooltip))
    expect (owner, tab.bounding_boxes(css(".tools button")).any(tool => tool.overlaps(tip)))
      == (owner, false)
    expect_to_reach(tab, owner, ["#plan", "#beats", ".segmented", ".nights", ".extras"])
  }
}
