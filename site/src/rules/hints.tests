import ./generator { Night, generate }
import ./ideas { ruled_out }
import ./levels { Level }
import ./samples { flat_clues, squares, with_shading_alone }
import ./square { at }

test "a wrong mark is pointed out, even one that no glass objects to yet" {
  var board = Board(flat_clues("?+=", "C2 ? ?"))
  expect hint(board, Method { patience: 3 }) == :step(1, :penciled(squares("B1 C1 B2")))
  board.write(1, each(Mark.numbered(at("C1")), Mark.penciled(squares("C1 B2"))))
  expect hint(board, Method { patience: 3 }) == :mistake(1)
}

test "an idea waits for wrong marks and for the shading, and a calm hint never gives one" {
  method = Method { patience: 4, has_ideas: true }
  var board = Board(flat_clues("??+??", "A3 ? ? ? A2"))
  while hint(board, method) is some(:step(beat, mark)) { board.write(beat, mark) }
  expect hint(board, method) == :idea(2, :turn(at("B1"), at("B2")))
  expect hint(board, Method { patience: 4 }) is none

  board.toggle_pencil(3, at("D1"))
  expect hint(board, method) is some(:step(3, _))
  board.write(3, :numbered(at("D1")))
  expect hint(board, method) == :mistake(3)
}

// What came up on the way.
data Tally { ideas: Int = 0, most_penciled: Int = 0 }

fn follow_hints(edit board: Board, method: Method) -> ignorable Tally {
  var tally = Tally {}
  while hint(board, method) is some(next) {
    match next {
      :mistake(beat) => board.write(beat, :blank)
      :step(beat, mark) => board.write(beat, mark)
      :idea(beat, idea) => {
        for square in ruled_out(board, beat, idea) { board.toggle_pencil(beat, square) }
        tally.ideas += 1
      }
    }

    for mark in board.marks {
      if mark is :penciled(list) { tally.most_penciled = max(tally.most_penciled, list.size) }
    }
  }

  tally
}

test "following the hints solves a puzzle in each house" {
  puzzle = generate(each(Level.all), each(1, 2, 3), :calm)
  var board = Board(puzzle.clues)
  follow_hints(edit board, puzzle.method)
  expect board.footsteps() == puzzle.walk
}

test "hints lead to the walk whatever was marked before" (
  night: Night,
  scribbles: List<(u8, u8, Bool)>,
) {
  puzzle = generate(:cottage, night, :calm)
  floor = puzzle.clues.house.floor()
  var board = Board(puzzle.clues)
  for (when, place, is_also_right) in scribbles {
    beat = Int(when) % board.beats()
    square = floor[Int(place) % floor.size]
    board.write(
      beat,
      if is_also_right { :penciled([square, puzzle.walk[beat]]) } else { :numbered(square) },
    )
  }

  follow_hints(edit board, puzzle.method)
  expect board.footsteps() == puzzle.walk
}

test "the hints solve a stormy night with an idea, from where the shading alone gets stuck" {
  set_time_limit(120s)
  puzzle = generate(each(Level.all), each(1, 9999), :storm)
  var board = with_shading_alone(puzzle.clues)
  expect not board.is_solved()
  expect follow_hints(edit board, puzzle.method).ideas > 0 and board.is_solved()
}

test "the hints alone solve a stormy night, within the house's limit on pencil marks" {
  set_time_limit(120s)
  (level, limit) = each((Level.cottage, 4), (Level.townhouse, 4), (Level.manor, 6))
  puzzle = generate(level, each(1, 2, 9999), :storm)
  var board = Board(puzzle.clues)
  expect follow_hints(edit board, puzzle.method).most_penciled <= limit and board.is_solved()
}

test "no hint names an idea on the manor's calm night 3" {
  puzzle = generate(:manor, 3, :calm)
  var board = Board(puzzle.clues)
  expect follow_hints(edit board, puzzle.method).ideas == 0 and board.is_solved()
}

test "hints lead to a stormy walk whatever was marked before" (
  night: Night,
  scribbles: List<(u8, u8, Bool)>,
) {
  set_time_limit(120s)
  puzzle = generate(:cottage, night, :storm)
  floor = puzzle.clues.house.floor()
  var board = Board(puzzle.clues)
  for (when, place, is_number) in scribbles {
    beat = Int(when) % board.beats()
    square = floor[Int(place) % floor.size]
    if is_number {
      board.write(beat, :numbered(if place < 200 { puzzle.walk[beat] } else { square }))
    } else {
      if board.marks[beat] is :blank { board.toggle_pencil(beat, puzzle.walk[beat]) }
      board.toggle_pencil(beat, square)
    }
  }

  follow_hints(edit board, puzzle.method)
  expect board.footsteps() == puzzle.walk
}
