// What the page tests do with their hands and eyes. They play the cottage's first night, which is
// drawn here with its walk. B, P and G are the glasses, and # is other furniture.
//
//         A   B   C   D     E   F   G
//     1   .   P  11   .  |  8   7   #
//     2   #   .  12  10     9   6   .
//                        |----     ----
//     3   #   .   .   .  |  G   5   .
//     4   .   .   .   3     4   .   #
//     5   B   1   2   #  |  .   .   #
import test_tabs { BrowserTab, TestColor, css }
import ./rules/square { at }

// The pixel that's this many squares right of and below a square's center. The cottage is seven
// squares wide, with a margin of 0.44 on each side.
fn pixel(tab: BrowserTab, name: Str, right: F64, down: F64) -> (F64, F64) {
  side = tab.bounding_box(css("#plan")).width / 7.88
  ((F64(at(name).x) + 0.94 + right) * side, (F64(at(name).y) + 0.94 + down) * side)
}

pub fn color_on(tab: BrowserTab, name: Str, right: F64, down: F64) -> TestColor {
  (x, y) = pixel(tab, name, right, down)
  tab.color_at(css("#plan"), x, y)
}

pub fn is_near(color: TestColor, wanted: (Int, Int, Int)) -> Bool {
  (color.r - wanted.0).abs() + (color.g - wanted.1).abs() + (color.b - wanted.2).abs() < 30
}
