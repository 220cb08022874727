// What the page tests do with their hands and eyes. They play the cottage's first night, which is
// drawn here with its walk. B, P and G are the glasses, and # is other furniture.
//
//         A   B   C   D     E   F   G
//     1   .   P  11   .  |  8   7   #
//     2   #   .  12  10     9   6   .
//                        |----     ----
//     3   #   .   .   .  |  G   5   .
//     4   .   .   .   3     4   .   #
//     5   B   1   2   #  |  .   .   #
import test_tabs { BrowserTab, TestColor, css, open_tab, wait }
import ./rules/levels { Level }
import ./rules/samples { names }
import ./rules/square { at }

pub const whole_walk = "C5 D4 E4 F3 F2 F1 E1 E2 D2 C1"

// Every frame has to be painted, so the tests get few of them.
pub fn open_page(address: Str = "/") -> BrowserTab {
  tab = open_tab(address)
  tab.set_frame_rate(10)
  tab
}

// The pixel that's this many squares right of and below a square's center. The cottage is seven
// squares wide, with a margin of 0.44 on each side.
fn pixel(tab: BrowserTab, name: Str, right: F64, down: F64) -> (F64, F64) {
  side = tab.bounding_box(css("#plan")).width / 7.88
  ((F64(at(name).x) + 0.94 + right) * side, (F64(at(name).y) + 0.94 + down) * side)
}

pub fn color_on(tab: BrowserTab, name: Str, right: F64, down: F64) -> TestColor {
  (x, y) = pixel(tab, name, right, down)
  tab.color_at(css("#plan"), x, y)
}

pub fn is_near(color: TestColor, wanted: (Int, Int, Int)) -> Bool {
  (color.r - wanted.0).abs() + (color.g - wanted.1).abs() + (color.b - wanted.2).abs() < 30
}

// The squares that are gold on the canvas, row by row. Each is looked at near two of its corners,
// since a line may cross one of them.
pub fn gold_squares(tab: BrowserTab) -> Text {
  floor = Level.cottage.house().floor()
  names(floor.filter(square => {
    [(-0.36, -0.36), (0.36, -0.36)].any(((right, down)) => {
      color = color_on(tab, square.name(), right, down)
      color.r > 115 and color.r < 170 and color.r - color.b > 45
    })
  }))
}

pub fn point_at(tab: BrowserTab, name: Str) {
  (x, y) = pixel(tab, name, 0.1, -0.1)
  tab.point_at(css("#plan"), x, y)
}

// Presses each square in turn, and waits for the ripples to die down.
pub fn press_squares(tab: BrowserTab, list: Str) {
  for name in list.words() {
    point_at(tab, name)
    tab.pointer_down()
    tab.pointer_up()
  }

  wait(1400ms)
}

// The squares that have a paw of this color on the canvas, row by row.
pub fn paws(tab: BrowserTab, color: (Int, Int, Int)) -> Text {
  floor = Level.cottage.house().floor()
  names(floor.filter(square => is_near(color_on(tab, square.name(), 0.0, 0.18), color)))
}

pub const chalk = (239, 233, 218)
pub const mud = (176, 125, 76)
pub const red = (255, 107, 94)

pub fn numbered_beats(tab: BrowserTab) -> Text { tab.texts(css(".number.numbered")).join(" ") }

// What's said of a square, as in "C4, Parlor, maybe 3".
pub fn description(tab: BrowserTab, name: Str) -> Text {
  point_at(tab, name)
  tab.texts(css(".plan [aria-live]")).join("")
}

pub fn pick_beat(tab: BrowserTab, number: Int) { tab.click(css("[role=tab]:nth-child({number})")) }

pub fn selected_beat(tab: BrowserTab) -> Text {
  tab.texts(css("[role=tab][aria-selected=true] .number")).join("")
}

pub fn status(tab: BrowserTab) -> Text { tab.texts(css(".panel [role=status]")).join("") }

// A glass's strip as it's drawn, such as "?--=+".
pub fn strip(tab: BrowserTab, glass: Int) -> Text {
  List
    .filled_by(tab.count(css("[role=tab]")), beat => {
      cell = "[role=tab]:nth-child({beat + 1}) .cell:nth-child({glass + 2})"
      signs = [("stronger", "+"), ("fainter", "-"), ("equal", "=")]
      signs.first_where(((name, _)) => tab.count(css("{cell} .{name}")) == 1)?.1 else "?"
    })
    .join("")
}
