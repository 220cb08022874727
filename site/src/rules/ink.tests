import ./board { Mark }
import ./crowding { shown_marks }
import ./generator { generate }
import ./samples { flat_clues, squares }
import ./square { at }

// These are the marks for the four beats between prints on C3 and C1.
fn marked(marks: [Mark]) -> Board {
  Board.restored(flat_clues("?+++++", "C3 ? ? ? ? C1"), [Mark.blank] + marks)
}

fn pencil(names: Str) -> Mark { :penciled(squares(names)) }
fn number(name: Str) -> Mark { :numbered(at(name)) }

test "each lone mark is numbered, even against the glass, and the other beats stay as they were" {
  expect inked(marked([pencil("B2"), pencil("B2 A2 C3"), :blank, pencil("D1")]))
    == marked([number("B2"), pencil("B2 A2 C3"), :blank, number("D1")])
}

test "a mark that's under a number or a print doesn't count" {
  expect inked(marked([number("B2"), pencil("B2 A2"), pencil("C1 B1 C3"), pencil("B2")]))
    == marked([number("B2"), number("A2"), number("B1"), pencil("B2")])
}

test "a beat that the new numbers leave with one mark waits for the next press" {
  once = inked(marked([pencil("B3 B2"), pencil("B2"), pencil("B2 A2")]))
  expect once == marked([pencil("B3 B2"), number("B2"), pencil("B2 A2")])
  expect inked(once) == marked([number("B3"), number("B2"), number("A2")])
}

test "of the beats that are down to the same square, the earliest gets it" {
  once = inked(marked([pencil("B2 A2"), pencil("C3 B2"), pencil("B2"), pencil("B2")]))
  expect once == marked([pencil("B2 A2"), number("B2"), pencil("B2"), pencil("B2")])
}

test "a board with no lone mark is unchanged" {
  board = marked(each([], [number("B2"), pencil("B2"), pencil("A2 A3")]))
  expect inked(board) == board
}

test "a mark that a crowded square has no room to draw still counts" {
  var board = Board(generate(:manor, 3, :calm).clues)
  for beat in 1..=10 {
    for square in squares("F4 F3") { board.toggle_pencil(beat, square) }
  }

  board.toggle_pencil(20, at("F4"))
  board.write(21, pencil("F4 E3"))
  expect not shown_marks(board, at("F4"), 1).beats.any(beat => beat >= 20)
  expect inked(board).marks[20..22] == [number("F4"), pencil("F4 E3")]
}
