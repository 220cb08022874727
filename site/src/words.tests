import ./rules/generator { Night, generate }
import ./rules/hints { hint }
import ./rules/ideas { first_idea }
import ./rules/levels { Level }
import ./rules/samples

fn squares_in(sentence: Str) -> List<Square> {
  sentence.replace(",", "").words().list().filter_map(word => Square.named(word))
}

// The squares that a player sees this beat's pencil marks on.
fn seen_in_pencil(board: Board, beat: Int) -> List<Square> {
  board.clues.house.floor().filter(square => board.penciled_at(square).has(beat))
}

// The squares that the advice says to press with the pencil, each of which it has to be right
// about.
fn presses(advised: Str, penciled: [Square]) -> List<Square> {
  (finding, some(order)) = advised.cut('.') else panic("advice has two sentences")
  is_adding = order.contains("Pencil those in")
  squares = squares_in(if is_adding { finding } else { order })
  expect not squares.is_empty() and squares.all(square => penciled.has(square) != is_adding)
  squares
}

test "doing just what a hint's words say leaves the pencil marks that it meant" (
  level: Level,
  night: Night,
) {
  set_time_limit(120s)
  puzzle = generate(level, night, :calm)
  var board = Board(puzzle.clues)
  while hint(board, puzzle.method) is some(:step(beat, mark)) {
    if mark is :penciled(meant) {
      for square in presses(advice(board, :step(beat, mark)), seen_in_pencil(board, beat)) {
        board.toggle_pencil(beat, square)
      }

      expect seen_in_pencil(board, beat) == meant
    } else {
      board.write(beat, mark)
    }
  }

  expect board.is_solved()
}

test "an idea's advice has its name, its beats and squares, and the marks to rub out" {
  (marks, said) = each(
    (
      [(24, "B5 B7"), (26, "B7 C7"), (28, "B7 C7")],
      "A pair: footsteps 26 and 28 take up B7 and C7 between them. Rub out footstep 24's pencil mark on B7.",
    ),
    (
      [(24, "B5 B7 C7"), (26, "B7 C7"), (28, "B7 C7")],
      "A pair: footsteps 26 and 28 take up B7 and C7 between them. Rub out footstep 24's pencil marks on B7 and C7.",
    ),
    (
      [(6, "F4 F5"), (7, "G3 G5"), (8, "F4 G6")],
      "No turning back: footstep 7 on G3 would put both 6 and 8 on F4. Rub out footstep 7's pencil mark on G3.",
    ),
  )

  var board = Board(generate(:manor, 3, :calm).clues)
  for (number, list) in marks { board.write(number - 1, :penciled(samples.squares(list))) }
  (beat, idea) = first_idea(board) else panic("there's no idea")
  expect advice(board, :idea(beat, idea)) == said
}

test "pencil marks that are all out of sight are named wherever they matter, and no others are" (
  scribbles: List<(u8, u8, Bool)>,
) {
  puzzle = generate(:cottage, 1, :calm)
  var board = Board(puzzle.clues)

  // The numbers are all right, so that no fault comes first.
  for (when, place, is_number) in scribbles {
    beat = Int(when) % board.beats()
    if is_number {
      board.write(beat, :numbered(puzzle.walk[beat]))
    } else {
      board.toggle_pencil(beat, puzzle.walk[Int(place) % board.beats()])
    }
  }

  for beat in 1..board.beats() - 1 {
    hidden = [beat - 1, beat, beat + 1].filter(near => {
      board.marks[near] is :penciled(_) and seen_in_pencil(board, near).is_empty()
    })

    said = summary(board, beat)
    expect said.contains("hidden") == not hidden.is_empty()
    expect hidden.is_empty() or hidden.any(near => said.starts_with("Footstep {near + 1}'s "))
  }
}

test "the doorways that are spoken are just the steps that lead to another room" {
  board = Board(generate(each(Level.all), 1, :calm).clues)
  house = board.clues.house
  for from in house.floor() {
    said = describe(board, 0, from)
    for to in house.floor() {
      is_same_room = house.rooms.any(room => room.area.has(from) and room.area.has(to))
      expect said.contains("doorway to {to.name()}")
        == (house.can_step(from, to) and not is_same_room)
    }
  }
}
