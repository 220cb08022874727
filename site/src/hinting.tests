// Hints on the page: what they say, the ideas that they name, and how long they last. Which hint is
// given is tested in rules/hints.tests.
import random
import test_tabs { BrowserTab, css }
import ./notebook { Case }
import ./player {
  by_rows, description, gold_squares, numbered_beats, open_case, open_page, open_with,
  ordered_squares, pencil_squares, pick_beat, picked_out, press_squares, selected_beat, status,
}
import ./rules/board { Board }
import ./rules/generator { Night, generate }
import ./rules/ideas { ruled_out }
import ./rules/levels { Level, Weather }
import ./rules/reasoning { Method }
import ./rules/samples { with_shading_alone }
import ./rules/shading { places }
import ./rules/square { Square }

with test_tabs

test "a hint selects the beat to look at, and marks nothing" {
  tab = open_page()
  pick_beat(tab, 7)
  tab.click("Hint")
  expect status(tab) == "Footstep 2 can only be on C5."
  expect selected_beat(tab) == "2" and numbered_beats(tab) == "1 12"

  press_squares(tab, "C5")
  tab.press("h")
  expect status(tab)
    == "Footstep 3 is on one of C4 and D4. Pencil those in, and look at the beats beside it."

  press_squares(tab, "C4")
  tab.press("h")
  expect status(tab) == "Footstep 3 wasn't on C4." and selected_beat(tab) == "3"
}

test "a hint about a beat that's already penciled says which marks to rub out" {
  tab = open_page()
  press_squares(tab, "C5")
  pencil_squares(tab, "B4 C4 D4")
  tab.press("h")
  expect status(tab)
    == "Footstep 3 is on one of C4 and D4. Rub out its pencil mark on B4, and look at the beats beside it."
}

// It's the claim of "no guessing", acted out with the page's own buttons.
test "doing as the hints say solves a calm night, within the house's limit on pencil marks" {
  set_time_limit(180s)
  (level, limit) = each((Level.townhouse, 3), (Level.manor, 5))
  puzzle = generate(level, 2, :calm)
  tab = open_case(Case { level, night: 2 })
  var board = Board(puzzle.clues), most_penciled = 0
  while hint(board, Method { patience: limit }) is some(:step(beat, mark)) {
    tab.press("h")
    expect selected_beat(tab) == "{beat + 1}"
    match mark {
      :numbered(square) => {
        expect status(tab) == "Footstep {beat + 1} can only be on {square.name()}."
        press_squares(tab, square.name())
      }
      :penciled(list) => {
        if list.size > most_penciled { expect gold_squares(tab) == by_rows(list) }
        most_penciled = max(most_penciled, list.size)
        tab.press("s")
      }
      :blank => panic("a conclusion is never blank")
    }

    board.write(beat, mark)
  }

  expect tab.count(css(".finale")) == 1 and most_penciled == limit
}

fn most_pencil_marks(tab: BrowserTab) -> Int {
  tab.texts(css("[role=tab] > .sr-only"))
      .map(said => said.words()
        .list()
        .count(word => { Square.named(word.replace(",", "")) is not none }))
      .max()
    else 0
}

test "doing just what the hints say solves a stormy night, within the limit on pencil marks" {
  set_time_limit(240s)
  (level, limit) = each((Level.cottage, 4), (Level.manor, 6))
  tab = open_with(
    Case { level, night: 1, weather: :storm },
    Board(generate(level, 1, :storm).clues),
  )
  var ideas = 0
  while tab.count(css(".finale")) == 0 {
    tab.press("h")
    said = status(tab)
    if said.contains("can only be on") {
      press_squares(tab, ordered_squares(said))
    } else if said.starts_with("Footstep") {
      tab.press("s")
      expect most_pencil_marks(tab) <= limit
    } else {
      expect said.starts_with("A pair: ") or said.starts_with("No turning back: ")
      ideas += 1
      pencil_squares(tab, ordered_squares(said))
    }
  }

  expect ideas > 0
}

fn open_stuck(night: Night) -> BrowserTab {
  open_with(
    Case { level: :cottage, night, weather: :storm },
    with_shading_alone(generate(:cottage, night, :storm).clues),
  )
}

const first_pair = "A pair: footsteps 5 and 6 take up C1 and D2 between them. Rub out footstep 7's pencil mark on C1."

const first_turn = "No turning back: footstep 7 on D1 would put both 6 and 8 on D2. Rub out footstep 7's pencil mark on D1."

test "a hint names an idea, selects its beat and picks out its squares, and only the player marks" {
  set_time_limit(120s)
  (night, said, rests_on, lost) =
    each((1, first_pair, "C1 D2", "C1"), (3, first_turn, "D1 D2", "D1"))
  tab = open_stuck(night)
  pick_beat(tab, 7)
  tab.press("s")
  expect gold_squares(tab).contains(lost) and picked_out(tab) == ""

  pick_beat(tab, 2)
  tab.press("h")
  expect status(tab) == said and selected_beat(tab) == "7" and picked_out(tab) == rests_on

  // Picking up the pencil doesn't end the hint.
  tab.click("Pencil")
  expect description(tab, lost).contains("maybe 7") and picked_out(tab) == rests_on
  press_squares(tab, lost)
  expect not description(tab, lost).contains("maybe 7") and picked_out(tab) == ""
}

test "the squares are picked out only while the hint shows" {
  set_time_limit(120s)
  tab = open_stuck(1)
  tab.press("h")
  expect picked_out(tab) == "C1 D2"
  match each("beat", "furniture", "other tab", "night") {
    "beat" => pick_beat(tab, 3)
    "furniture" => press_squares(tab, "A2")
    "other tab" => open_page(tab.address()).click("Start over")
    else => tab.click("Night after")
  }

  expect status(tab) != first_pair and picked_out(tab) == ""
}

test "a hint stops blaming pencil marks that another tab has put right" {
  tab = open_page()
  press_squares(tab, "C5")
  pencil_squares(tab, "C4")
  tab.press("h")
  expect status(tab) == "Footstep 3 wasn't on any of the squares that you've penciled for it."

  other = open_page()
  for key in ["e", "s"] { other.press(key) }
  expect status(tab) == "C4 and D4 agree with the glasses and your marks."
}

// The rest are about a hint that's under way: one that asks for pencil marks to be made or rubbed
// out.

const four_squares =
  "Footstep 2 is on one of D6, F6, D7 and F7. Pencil those in, and look at the beats beside it."

const four_agree = "D6, F6, D7 and F7 agree with the glasses and your marks."
const blame = "Footstep 2 wasn't on any of the squares that you've penciled for it."

fn manor_with_hint() -> BrowserTab {
  tab = open_case(Case { level: :manor, night: 3 })
  pick_beat(tab, 29)
  press_squares(tab, "B6")
  tab.click("Hint")
  expect status(tab) == four_squares
  tab
}

test "a hint stays, and Hint brings it back, until its last square is penciled" {
  set_time_limit(120s)
  tab = manor_with_hint()
  pencil_squares(tab, "D6")
  expect status(tab) == four_squares
  tab.click("Hint")
  expect status(tab) == four_squares

  pick_beat(tab, 10)
  expect status(tab) != four_squares
  tab.click("Hint")
  expect selected_beat(tab) == "2"
  for name in ["F7", "D7", "F6"] {
    expect status(tab) == four_squares
    pencil_squares(tab, name)
  }

  expect status(tab) == four_agree
  tab.click("Hint")
  expect status(tab).starts_with("Footstep 28 ")
}

test "a hidden hint comes back by Hint, and not by selecting its beat again" {
  tab = manor_with_hint()
  pencil_squares(tab, "D6")
  for beat in [10, 2] { pick_beat(tab, beat) }
  expect status(tab) == four_agree
  tab.click("Hint")
  expect status(tab) == four_squares
}

test "penciling the true square first doesn't make Hint give it away" {
  tab = manor_with_hint()
  pencil_squares(tab, "D7")
  tab.click("Hint")
  expect status(tab) == four_squares
}

test "a pencil mark that the hint didn't ask for ends it" {
  tab = manor_with_hint()
  pencil_squares(tab, "D6 E5")
  expect status(tab) == four_agree
  tab.click("Hint")
  expect status(tab) == blame
}

test "a hint to rub out two pencil marks stays until both have gone" {
  set_time_limit(120s)
  tab = open_case(Case { level: :cottage, night: 5, weather: :storm })
  for _ in 0..7 {
    tab.click("Hint")
    said = status(tab)
    if said.contains("can only be on") {
      press_squares(tab, ordered_squares(said))
    } else {
      pencil_squares(tab, ordered_squares(said))
    }
  }

  eighth = "Footstep 11 is on one of C2 and B4. Rub out its pencil marks on C3 and C4, and look at the beats beside it."
  tab.click("Hint")
  expect status(tab) == eighth
  pencil_squares(tab, "C4")
  expect status(tab) == eighth
  pencil_squares(tab, "C3")
  expect status(tab) == "C2 and B4 agree with the glasses and your marks."
}

test "any other change to the marks ends a hint, and so does leaving the night" {
  set_time_limit(240s)
  tab = manor_with_hint()
  pencil_squares(tab, "D6")
  match each("undo", "rub out", "erase", "number", "ink", "beat", "tab", "night", "reload") {
    "undo" => for key in ["ctrl+z", "ctrl+shift+z"] { tab.press(key) }
    "rub out" => pencil_squares(tab, "D6 D6")
    "erase" => {
      tab.press("e")
      pencil_squares(tab, "D6")
    }
    "number" => {
      press_squares(tab, "F6")
      pencil_squares(tab, "D6", beat: 2)
    }
    "ink" => for key in ["i", "ctrl+z"] { tab.press(key) }
    "beat" => pencil_squares(tab, "E5", beat: 3)
    "tab" => pencil_squares(open_page(tab.address()), "F6")
    "night" => for button in ["Night after", "Night before"] { tab.click(button) }
    else => tab.reload()
  }

  expect status(tab) != four_squares
  tab.click("Hint")
  expect status(tab) == blame
}

test "Undo ends a hint even when it rubs out a mark that was asked for" {
  tab = open_page()
  press_squares(tab, "C5")
  pencil_squares(tab, "C4 D4 B4 C3")
  tab.press("h")
  expect status(tab).contains("Rub out its pencil marks on B4 and C3,")
  tab.press("ctrl+z")
  expect status(tab) == "C4 and D4 agree with the glasses and your marks."
  tab.press("h")
  expect status(tab).contains("Rub out its pencil mark on B4,")
}

test "a hint ends when another tab brings back the marks that this one last saved" {
  tab = open_page()
  press_squares(tab, "C5")
  other = open_page()
  pencil_squares(other, "C4 D4 B4")
  tab.press("h")
  expect status(tab).contains("Rub out its pencil mark on B4,")
  other.press("e")
  expect status(tab) == "C4 and D4 agree with the glasses and your marks."
}

test "a hint outlasts whatever changes none of this night's marks" {
  set_time_limit(120s)
  tab = manor_with_hint()
  pencil_squares(tab, "D6")
  press_squares(tab, "A1")
  expect status(tab) == "Nothing that heavy could stand on the furniture."
  pencil_squares(tab, "F6")
  tab.press("ctrl+shift+z")
  open_page("/?house=manor&night=4").press("s")
  expect status(tab) == four_squares

  // Pencil shaded keeps the two marks, and moves on.
  tab.press("s")
  expect selected_beat(tab) == "3" and status(tab) != four_squares
  tab.press("h")
  expect selected_beat(tab) == "2" and status(tab) == four_squares
}

type Order = pencil_in | rub_out | idea

// The boards on the way through a night whose hints give this order for more than one mark.
fn boards_with_long_hints(case: Case, order: Order) -> List<Board> {
  puzzle = generate(case.level, case.night, case.weather)
  var board = Board(puzzle.clues), found = List<Board>()
  while hint(board, puzzle.method) is some(next) {
    match next {
      :step(beat, mark) => {
        given = if board.marks[beat] is :blank { Order.pencil_in } else { Order.rub_out }
        if given == order and mark is :penciled(left) and places(board, beat).size > left.size + 1 {
          found.push(board)
        }

        board.write(beat, mark)
      }
      :idea(beat, idea) => {
        lost = ruled_out(board, beat, idea)
        if order == :idea and lost.size > 1 { found.push(board) }
        for square in lost { board.toggle_pencil(beat, square) }
      }
      :mistake(_) => panic("following the hints makes no mistake")
    }
  }

  found
}

// Makes the marks that the hint's words ask for, in any order, and looks around between them.
fn expect_to_finish(case: Case, board: Board, seed: Int) {
  var rng = random.new(seed)
  tab = open_with(case, board)
  tab.press("h")
  (said, beat, squares) = (status(tab), selected_beat(tab), picked_out(tab))
  var asked = ordered_squares(said).words().list().map(name => Text(name))
  rng.shuffle(edit asked)
  expect asked.size > 1
  for name in asked {
    expect (status(tab), picked_out(tab)) == (said, squares)
    if rng.below(2) == 0 {
      tab.press(if rng.below(2) == 0 { "," } else { "." })
      expect status(tab) != said
    }

    tab.press("h")
    expect (status(tab), selected_beat(tab)) == (said, beat)
    pencil_squares(tab, name)
  }

  expect status(tab) != said and picked_out(tab) == ""
  tab.press("h")
  expect status(tab) != said and not status(tab).contains("wasn't")
}

// A run takes seconds in the browser, so each house and weather draws just two nights.
test "any hint says the same until its marks are made, and doesn't blame them afterwards" {
  set_time_limit(120s)
  (level, weather) = (each(Level.all), each(Weather.all))
  var rng = random.new(each(0, 6) + 2 * Int(level) + Int(weather))
  loop {
    case = Case { level, night: 1 + rng.below(9999), weather }
    boards = Order.all.flat_map(order => boards_with_long_hints(case, order))
    if boards.is_empty() { continue }
    expect_to_finish(case, boards[rng.below(boards.size)], rng.below(1000))
    return
  }
}

// Few nights have an idea that rubs out two marks.
test "a stormy hint of each kind keeps its words and its picked-out squares until its marks are made" {
  set_time_limit(120s)
  case = Case { level: :cottage, night: 37, weather: :storm }
  expect_to_finish(case, boards_with_long_hints(case, each(Order.all))[0], each(1, 2))
}
