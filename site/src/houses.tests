// Each house as it's drawn on the canvas. The shading is proved, so a board that's kept beside the
// page says what it should show.
import test_tabs { css }
import ./notebook { Case }
import ./player {
  by_rows, chalk, color_on, gold_squares, is_near, mud, open_case, open_page, paws, press_squares,
  red, selected_beat, squares_with, status, strip,
}
import ./rules/board { Board }
import ./rules/generator { generate }
import ./rules/levels { Level }
import ./rules/samples { signs }
import ./rules/shading { shaded }

with test_tabs

// The other tests of the generator run as native code, and it weighs its choices with floats.
test "the browser makes the puzzles that are pinned, and shows their glasses and prints" {
  set_time_limit(120s)
  (level, night) = (each(Level.all), each(1, 9999))
  puzzle = generate(level, night, :calm)
  tab = open_case(Case { level, night })
  tints = [(108, 196, 255), (255, 143, 191), (127, 224, 163), (195, 166, 255)]
  for index, glass in puzzle.clues.glasses {
    expect strip(tab, index) == signs(glass)
    expect squares_with(tab, [(-0.16, 0.0)], seen => is_near(seen, tints[index]))
      == glass.square.name()
  }

  expect paws(tab, mud) == by_rows([puzzle.walk[0], puzzle.walk[level.beats - 1]])
}

test "the plan shows the cottage's walls, doorways and glasses" {
  tab = open_page()
  plaster = (207, 200, 184)
  expect is_near(color_on(tab, "D1", 0.5, 0.0), plaster)
  expect not is_near(color_on(tab, "D2", 0.5, 0.0), plaster)
  expect is_near(color_on(tab, "E2", 0.0, 0.5), plaster)
  expect not is_near(color_on(tab, "F2", 0.0, 0.5), plaster)

  expect is_near(color_on(tab, "A5", -0.16, 0.0), (108, 196, 255))
  expect is_near(color_on(tab, "B1", -0.16, 0.0), (255, 143, 191))
  expect is_near(color_on(tab, "E3", -0.16, 0.0), (127, 224, 163))
}

test "walls are drawn between the rooms, except at the doorways" {
  (level, on_the_right, below) = each(
    (Level.townhouse, "C1 H2 C3 H3 E4 H4 E6", "A3 C3 D3 F3 H3 B6 D6 E6 F6 G6"),
    (
      Level.manor,
      "C1 H1 C2 J2 H3 J3 C4 H4 J4 C5 G5 J5 C7",
      "A4 C4 D4 E4 G4 H4 J4 B7 C7 D7 F7 H7 I7",
    ),
  )

  tab = open_case(Case { level, night: 1 })
  plaster = (207, 200, 184)
  expect squares_with(tab, [(0.5, 0.0)], seen => is_near(seen, plaster)) == on_the_right
  expect squares_with(tab, [(0.0, 0.5)], seen => is_near(seen, plaster)) == below
}

test "each beat's shading is on the canvas, and each press leaves a paw, until the walk is solved" {
  set_time_limit(180s)
  level = each(Level.townhouse, Level.manor)
  puzzle = generate(level, 1, :calm)
  tab = open_case(Case { level, night: 1 })
  var board = Board(puzzle.clues)
  for beat in 1..level.beats - 1 {
    expect selected_beat(tab) == "{beat + 1}" and tab.count(css(".finale")) == 0
    expect gold_squares(tab) == by_rows(shaded(board, beat))
    if beat % 9 == 1 { expect paws(tab, chalk) == by_rows(puzzle.walk[1..beat]) }
    press_squares(tab, puzzle.walk[beat].name())
    board.write(beat, :numbered(puzzle.walk[beat]))
  }

  expect tab.count(css(".finale")) == 1
}

test "a step through a wall turns both of its paws red" {
  (level, steps, good, bad) =
    each((Level.townhouse, "B5 B4 A3", "B5", "A3 B4"), (Level.manor, "D6 C6 D7", "D6", "C6 D7"))

  tab = open_case(Case { level, night: 1 })
  press_squares(tab, steps)
  expect status(tab) == "The step from 3 to 4 hits a wall. It goes straight through a doorway."
  expect paws(tab, chalk) == good and paws(tab, red) == bad
}
