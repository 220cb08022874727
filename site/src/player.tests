// What the page tests do with their hands and eyes. Most play the cottage's first night, which is
// drawn here with its walk. B, P and G are the glasses, and # is other furniture.
//
//         A   B   C   D     E   F   G
//     1   .   P  11   .  |  8   7   #
//     2   #   .  12  10     9   6   .
//                        |----     ----
//     3   #   .   .   .  |  G   5   .
//     4   .   .   .   3     4   .   #
//     5   B   1   2   #  |  .   .   #
import json { Json }
import test_tabs { BrowserTab, TestColor, css, open_tab, wait }
import ./notebook { Case }
import ./rules/board { Board, Mark }
import ./rules/generator { generate }
import ./rules/house { House }
import ./rules/levels { Level, Weather }
import ./rules/samples { names }
import ./rules/square { Square, at }

pub const whole_walk = "C5 D4 E4 F3 F2 F1 E1 E2 D2 C1"

pub const first_storm = "/?house=cottage&night=1&weather=storm"

// Every frame has to be painted, so the tests get few of them.
pub fn open_page(address: Str = "/") -> BrowserTab {
  tab = open_tab(address)
  tab.set_frame_rate(10)
  tab
}

// This asks for less motion, so that there are no ripples or replay to wait for.
pub fn open_case(case: Case) -> BrowserTab {
  tab = open_page("/?house={case.level.name}&night={case.night}&weather={case.weather.name}")
  tab.set_reduced_motion(true)
  tab
}

// A test that pins an old or a damaged save writes its text out instead.
pub data SavedNight { case: Case, marks: List<Mark> = [], is_solved: Bool = false }
pub SavedNight is Json

// Replaces all that's saved in this weather, as another tab would.
pub fn save_nights(tab: BrowserTab, weather: Weather, nights: List<SavedNight>) {
  key = if weather == :storm { "stormy_notebook" } else { "notebook" }
  tab.store(:local, key, `{"entries":` + json.encode(nights) + "}")
}

// Opens a night whose marks were saved earlier.
pub fn open_with(case: Case, board: Board) -> BrowserTab {
  tab = open_case(case)
  save_nights(tab, case.weather, [SavedNight { case, marks: board.marks }])
  tab
}

// The cottage's calm night 9999, with footsteps 2 to 11 numbered.
pub fn with_last_night_solved() -> BrowserTab {
  tab = open_case(Case { level: :cottage, night: 9999 })
  press_squares(tab, "A5 B4 B3 B2 A1 B1 C2 D2 E2 F2")
  tab
}

pub fn solve_first_storm(tab: BrowserTab) {
  press_squares(tab, names(generate(:cottage, 1, :storm).walk[1..11]))
}

// The house that the address names, and how many pixels wide a square of it is on the screen.
data Floor { house: House, side: F64 }

// The canvas has this many squares' room on each side of the house.
const margin = 0.44

fn floor_of(tab: BrowserTab) -> Floor {
  address = tab.address()
  house = (Level.all.first_where(level => address.contains("house={level.name}"))
    else Level.cottage).house()
  Floor { house, side: tab.bounding_box(css("#plan")).width / (F64(house.columns) + 2.0 * margin) }
}

// The pixel that's this many squares right of and below a square's center.
fn Floor.pixel(self, square: Square, right: F64, down: F64) -> (F64, F64) {
  ((margin + F64(square.x) + 0.5 + right) * @side, (margin + F64(square.y) + 0.5 + down) * @side)
}

pub fn square_width(tab: BrowserTab) -> F64 { floor_of(tab).side }

pub fn color_on(tab: BrowserTab, name: Str, right: F64, down: F64) -> TestColor {
  (x, y) = floor_of(tab).pixel(at(name), right, down)
  tab.color_at(css("#plan"), x, y)
}

// The squares, row by row, that have the wanted color at any of these places around their centers.
// The fixed furniture is left out, since its wood is much like gold or mud.
pub fn squares_with(
  tab: BrowserTab,
  places: [(F64, F64)],
  is_wanted: fn(TestColor) -> Bool,
) -> Text {
  floor = floor_of(tab)
  names(floor.house.floor().filter(square => {
    places.any(((right, down)) => {
      (x, y) = floor.pixel(square, right, down)
      is_wanted(tab.color_at(css("#plan"), x, y))
    })
  }))
}

pub fn is_near(color: TestColor, wanted: (Int, Int, Int)) -> Bool {
  (color.r - wanted.0).abs() + (color.g - wanted.1).abs() + (color.b - wanted.2).abs() < 30
}

pub fn by_rows(list: [Square]) -> Text { names(list.sorted_by(square => (square.y, square.x))) }

// The squares that are gold on the canvas, row by row. Each is looked at near three of its corners,
// since a circle may cross two of them, and off its diagonals, which is where the arrows run.
pub fn gold_squares(tab: BrowserTab) -> Text {
  squares_with(tab, [(-0.39, -0.3), (0.3, -0.39), (0.39, 0.3)], color => {
    color.r > 115 and color.r < 170 and color.r - color.b > 45
  })
}

pub fn picked_out(tab: BrowserTab) -> Text {
  squares_with(tab, [(0.42, 0.2)], seen => is_near(seen, (95, 242, 255)))
}

pub fn point_at(tab: BrowserTab, name: Str) {
  (x, y) = floor_of(tab).pixel(at(name), 0.1, -0.1)
  tab.point_at(css("#plan"), x, y)
}

pub fn tap_square(tab: BrowserTab, name: Str) {
  (x, y) = floor_of(tab).pixel(at(name), 0.0, 0.0)
  tab.finger_down(css("#plan"), x, y)
  tab.finger_up()
}

fn click_squares(tab: BrowserTab, list: Str) {
  for name in list.words() {
    point_at(tab, name)
    tab.pointer_down()
    tab.pointer_up()
  }
}

// Presses each square in turn, and waits for the ripples to die down.
pub fn press_squares(tab: BrowserTab, list: Str) {
  click_squares(tab, list)
  wait(1400ms)
}

// Picks up the pencil, makes or rubs out a mark on each square in turn, and puts it down again. The
// marks are for the selected beat, unless another is given.
pub fn pencil_squares(tab: BrowserTab, list: Str, beat: Int? = none) {
  if beat is some(number) { pick_beat(tab, number) }
  tab.press("p")
  click_squares(tab, list)
  tab.press("p")
}

// The squares that have a paw of this color on the canvas, row by row.
pub fn paws(tab: BrowserTab, color: (Int, Int, Int)) -> Text {
  squares_with(tab, [(0.0, 0.18)], seen => is_near(seen, color))
}

pub const chalk = (239, 233, 218)
pub const mud = (176, 125, 76)
pub const red = (255, 107, 94)

pub fn numbered_beats(tab: BrowserTab) -> Text { tab.texts(css(".number.numbered")).join(" ") }

pub fn penciled_beats(tab: BrowserTab) -> Text { tab.texts(css(".penciled")).join(" ") }

// What's said of a square, as in "C4, Parlor, maybe 3".
pub fn description(tab: BrowserTab, name: Str) -> Text {
  point_at(tab, name)
  tab.texts(css(".plan [aria-live]")).join("")
}

pub fn pick_beat(tab: BrowserTab, number: Int) { tab.click(css("[role=tab]:nth-child({number})")) }

pub fn selected_beat(tab: BrowserTab) -> Text {
  tab.texts(css("[role=tab][aria-selected=true] .number")).join("")
}

pub fn spoken_beat(tab: BrowserTab, number: Int) -> Text {
  tab.name_of(css("[role=tab]:nth-child({number})"))
}

pub fn status(tab: BrowserTab) -> Text { tab.texts(css(".panel [role=status]")).join("") }

// The squares that come after the last "on" of a hint.
pub fn ordered_squares(said: Str) -> Text {
  ending = said.split_text(" on ").list().last() else panic("a split is never empty")
  names(
    ending.replace(",", "").replace(".", "").words().list().filter_map(word => Square.named(word))
  )
}

// A glass's strip as it's drawn, such as "?--=+".
pub fn strip(tab: BrowserTab, glass: Int) -> Text {
  List
    .filled_by(tab.count(css("[role=tab]")), beat => {
      cell = "[role=tab]:nth-child({beat + 1}) .cell:nth-child({glass + 2})"
      signs = [("stronger", "+"), ("fainter", "-"), ("equal", "=")]
      signs.first_where(((name, _)) => tab.count(css("{cell} .{name}")) == 1)?.1 else "?"
    })
    .join("")
}
