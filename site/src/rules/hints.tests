import ./generator { Night, generate }
import ./ideas { ruled_out }
import ./levels { Level }
import ./samples { flat_clues, squares }
import ./square { at }

test "a wrong mark is pointed out, even one that no glass objects to yet" {
  var board = Board(flat_clues("?+=", "C2 ? ?"))
  expect hint(board, Method { patience: 3 }) == :step(1, :penciled(squares("B1 C1 B2")))
  board.write(1, each(Mark.numbered(at("C1")), Mark.penciled(squares("C1 B2"))))
  expect hint(board, Method { patience: 3 }) == :mistake(1)
}

test "an idea waits for wrong marks and for the shading, and a calm hint never gives one" {
  method = Method { patience: 4, has_ideas: true }
  var board = Board(flat_clues("??+??", "A3 ? ? ? A2"))
  while hint(board, method) is some(:step(beat, mark)) { board.write(beat, mark) }
  expect hint(board, method) == :idea(2, :turn(at("B1"), at("B2")))
  expect hint(board, Method { patience: 4 }) is none

  board.toggle_pencil(3, at("D1"))
  expect hint(board, method) is some(:step(3, _))
  board.write(3, :numbered(at("D1")))
  expect hint(board, method) == :mistake(3)
}

fn follow_hints(edit board: Board, method: Method) {
  while hint(board, method) is some(next) {
    match next {
      :mistake(beat) => board.write(beat, :blank)
      :step(beat, mark) => board.write(beat, mark)
      :idea(beat, idea) => for square in ruled_out(board, beat, idea) {
        board.toggle_pencil(beat, square)
      }
    }
  }
}

test "following the hints solves a puzzle in each house" {
  puzzle = generate(each(Level.all), each(1, 2, 3))
  var board = Board(puzzle.clues)
  follow_hints(edit board, puzzle.method)
  expect board.footsteps() == puzzle.walk
}

test "hints lead to the walk whatever was marked before" (
  night: Night,
  scribbles: List<(u8, u8, Bool)>,
) {
  puzzle = generate(:cottage, night)
  floor = puzzle.clues.house.floor()
  var board = Board(puzzle.clues)
  for (when, place, is_also_right) in scribbles {
    beat = Int(when) % board.beats()
    square = floor[Int(place) % floor.size]
    board.write(
      beat,
      if is_also_right { :penciled([square, puzzle.walk[beat]]) } else { :numbered(square) },
    )
  }

  follow_hints(edit board, puzzle.method)
  expect board.footsteps() == puzzle.walk
}
