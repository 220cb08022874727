import ./generator { generate }
import ./samples { names, squares }
import ./shading { shaded, shaded_in_pencil }
import ./square { at }

// The clues of the manor's third night, with pencil marks. Beats count from 1, as on the page.
fn manor_with(marks: [(Int, Str)]) -> Board {
  var board = Board(generate(:manor, 3, :calm).clues)
  for (number, list) in marks { expect board.write(number - 1, :penciled(squares(list))) }
  board
}

// As in "24 loses B7 to 26 and 28", or "7 loses G3 by F4".
fn finding(board: Board) -> Text {
  (beat, idea) = first_idea(board) else return "nothing"
  "{beat + 1} loses {names(ruled_out(board, beat, idea))} " + match idea {
    :pair(pair) => "to {pair.earlier + 1} and {pair.later + 1}"
    :turn(_, back) => "by {back.name()}"
  }
}

const a_pair: List<(Int, Str)> = [(24, "B5 B7"), (26, "B7 C7"), (28, "C7 B7")]
const a_turn: List<(Int, Str)> = [(6, "F4 F5"), (7, "G3 G5"), (8, "F4 G6")]

test "a pair rules out its squares for a third beat, which the shading doesn't" {
  board = manor_with(a_pair)
  expect finding(board) == "24 loses B7 to 26 and 28"
  expect shaded(board, 23).has(at("B7")) and shaded_in_pencil(board, 23) == board.marks[23]
}

test "a third mark spoils a pair, unless a number hides it" {
  var board = manor_with(a_pair)
  board.toggle_pencil(27, at("C6"))
  expect finding(board) == "nothing"
  board.write(26, :numbered(at("C6")))
  expect finding(board) == "24 loses B7 to 26 and 28"
}

test "no turning back rules out a square, which the shading doesn't" {
  board = manor_with(a_turn)
  expect finding(board) == "7 loses G3 by F4"
  expect shaded(board, 6).has(at("G3")) and shaded_in_pencil(board, 6) == board.marks[6]
}

test "a second way on spoils a turn, unless a number hides it" {
  var board = manor_with(a_turn)
  board.toggle_pencil(7, at("G4"))
  expect finding(board) == "nothing"
  board.write(14, :numbered(at("G4")))
  expect finding(board) == "7 loses G3 by F4"
}

test "a turn needs marks on both sides, and a pair needs a third beat with a mark to lose" {
  var board = manor_with(a_turn + a_pair)
  board.write(each(5, 7), :blank)
  board.write(23, each(Mark.blank, Mark.penciled(squares("B5 B6"))))
  expect finding(board) == "nothing"
}

test "a pair comes before a turn, and then the earliest beat that loses a mark does" {
  expect finding(manor_with(a_turn + a_pair)) == "24 loses B7 to 26 and 28"

  later_beat: List<(Int, Str)> = [(12, "I2 J2"), (14, "I2 J2"), (25, "I2 A2")]
  expect finding(manor_with(a_pair + later_beat)) == "24 loses B7 to 26 and 28"
  expect finding(manor_with(a_pair + [(20, "B7 A2 C7")])) == "20 loses B7 C7 to 26 and 28"
}
