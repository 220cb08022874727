// What has to be in view together.
import test_tabs { BrowserTab, css, open_blank_tab }
import ./notebook { Case }
import ./player {
  SavedNight, numbered_beats, open_page, save_nights, square_width, status, tap_square,
}
import ./rules/board { Board, Mark }
import ./rules/generator { generate }
import ./rules/hints { hint }
import ./rules/levels { Level, Weather }

with test_tabs

// Buttons and text are larger on a touch screen.
fn open_window(width: Int, height: Int, has_touch: Bool) -> BrowserTab {
  tab = open_blank_tab()
  if has_touch { tab.add_touch_screen() }
  tab.visit("/")
  tab.resize(width, height)
  tab
}

fn count_inside(tab: BrowserTab, selector: Str, width: Int, height: Int) -> Int {
  tab.bounding_boxes(css(selector)).count(box => {
    box.x >= 0.0
      and box.y >= 0.0
      and box.x + box.width <= F64(width)
      and box.y + box.height <= F64(height)
  })
}

// The header is at its widest with a count in each house, and a paw beside a long number.
fn solve_last_nights(tab: BrowserTab, weather: Weather) {
  nights = Level.all.flat_map(level => List.filled_by(20, index => SavedNight {
    case: Case { level, night: 9980 + index, weather },
    is_solved: true,
  }))

  save_nights(tab, weather, nights)
}

fn expect_all_in_view(tab: BrowserTab, level: Level, width: Int, height: Int) {
  for (selector, count) in [
    ("h1", 1),
    ("[role=switch]", 1),
    ("#plan", 1),
    (".strips", 1),
    ("[aria-selected=true] .cell", level.glasses),
    (".tools button", 8),
    (".panel [role=status]", 1),
  ] {
    expect (selector, count_inside(tab, selector, width, height)) == (selector, count)
  }

  expect square_width(tab) >= 30.0
  expect not tab.overflows_horizontally(css("html"))
}

test "the plan, the strips, the tools and a hint are in view together, in every house and weather" {
  set_time_limit(180s)
  (width, height) = each((1366, 650), (844, 390), (390, 664), (1280, 800), (390, 768), (768, 1024))
  (tab, weather) = (open_window(width, height, each(false, true)), each(Weather.all))
  tab.visit("/?house=manor&night=1&weather={weather.name}")
  expect tab.count(css(".tally")) == 0
  expect_all_in_view(tab, :manor, width, height)

  solve_last_nights(tab, weather)
  for level in Level.all {
    for night in [3, 9999] {
      tab.visit("/?house={level.name}&night={night}&weather={weather.name}")
      expect_all_in_view(tab, level, width, height)
      tab.press("h")
      expect status(tab).starts_with("Footstep") and tab.count(css(".tally")) == 3
      expect_all_in_view(tab, level, width, height)
    }
  }
}

test "the tools stay inside their card, however narrow it is" {
  set_time_limit(120s)
  tab = open_window(1366, 650, each(false, true))
  for (width, height) in [(1366, 650), (667, 375), (360, 740), (320, 664)] {
    tab.resize(width, height)
    expect (width, tab.overflows_horizontally(css("aside"))) == (width, false)
  }
}

test "the switch doesn't cost the header another row" {
  set_time_limit(120s)
  tab = open_window(360, 740, each(false, true))
  solve_last_nights(tab, :calm)
  tab.visit("/?house=manor&night=9999")
  for width in [360, 390, 667, 768, 844, 1000, 1153] {
    tab.resize(width, 700)
    (title, switch) = (tab.bounding_box(css("h1")), tab.bounding_box(css("[role=switch]")))
    expect (width, switch.y < title.y + title.height and title.height < 44.0) == (width, true)
  }
}

test "neither a very long hint nor the ending pushes the strips or a button out of view" {
  set_time_limit(180s)
  (width, height) = each((1366, 650), (844, 390), (390, 664), (1280, 800))
  is_solved = each(false, true)
  puzzle = generate(:manor, 3, :calm)
  var board = Board(puzzle.clues)
  while hint(board, puzzle.method) is some(:step(beat, mark)) {
    // The page's hint will have to list nearly every square to rub out.
    if not is_solved and mark is :penciled(_) {
      board.write(beat, :penciled(puzzle.clues.house.floor()))
      break
    }

    board.write(beat, mark)
  }

  tab = open_window(width, height, each(false, true))
  case = Case { level: :manor, night: 3 }
  save_nights(tab, :calm, [SavedNight { case, marks: board.marks, is_solved: true }])
  tab.visit("/?house=manor&night=3")
  tab.press("h")
  expect is_solved or status(tab).size > 250
  expect count_inside(tab, "#plan, .strips", width, height) == 2
  expect count_inside(tab, "aside button", width, height) == if is_solved { 3 } else { 8 }
}

test "the word about a link is in view on a solved night, along with the plan and the strips" {
  set_time_limit(120s)
  (width, height) = each((1366, 650), (844, 390), (390, 664))
  marks = generate(:manor, 1, :calm).walk.map(square => Mark.numbered(square))
  tab = open_window(width, height, true)
  case = Case { level: :manor, night: 1 }
  save_nights(tab, :calm, [SavedNight { case, marks, is_solved: true }])
  tab.visit("/?house=manor&night=10000")
  expect status(tab).contains("understood") and tab.is_visible("Replay")
  expect count_inside(tab, "#plan, .strips, .panel [role=status]", width, height) == 3
}

test "the largest house fits a phone, where a tap numbers a square and the strips follow" {
  tab = open_page("/?house=manor")
  tab.resize(360, 740, pixel_ratio: 2.0)
  expect not tab.overflows_horizontally(css("html"))

  for _ in 0..25 { tab.press(".") }
  selected = tab.bounding_box(css("[role=tab][aria-selected=true]"))
  expect 0.0 < selected.x and selected.x + selected.width < 360.0

  tap_square(tab, "F3")
  expect numbered_beats(tab) == "1 27 30"
}
