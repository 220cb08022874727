import ./samples { flat_clues, names, squares }
import ./square { at }

fn sample() -> Board { Board(flat_clues("?+=+", "C3 ? ? C1")) }

test "a board starts with its muddy prints, which can't be changed" {
  var board = sample()
  expect not board.write(0, each(Mark.blank, Mark.numbered(at("B2"))))
  expect names(board.footsteps()) == "C3 C1"
}

test "a number can't go on furniture, outside the house or on another number" {
  var board = sample()
  expect board.write(1, :numbered(at("B3")))
  expect not board.write(2, :numbered(at(each("A1", "E1", "B3", "C1"))))
  expect board.beat_at(at("B3")) == 1 and board.footstep(2) is none
}

test "a pencil mark comes and goes, and the last one leaves the beat blank" {
  var board = sample()
  for square in squares("B3 B2 A1 C3 B3") { board.toggle_pencil(1, square) }
  expect board.marks[1] == :penciled(squares("B2"))
  board.toggle_pencil(1, at("B2"))
  expect board.marks[1] == :blank
}

test "a board is solved only when every number is there and fits" {
  var board = sample()
  board.write(1, :numbered(at("B3")))
  expect not board.is_solved()
  board.write(2, :numbered(at("B2")))
  expect not board.is_solved()
  board.write(2, :numbered(at("C2")))
  expect board.is_solved()
}

test "any saved marks can be restored, and a board's own come back as they were" (
  saved: List<Mark>,
) {
  board = Board.restored(sample().clues, saved)
  expect Board.restored(board.clues, board.marks) == board
}

test "pencil marks are refused if they're empty, repeated, on furniture or outside the house" {
  var board = sample()
  expect not board.write(1, :penciled(squares(each("", "B2 B2", "A1", "B2 A1", "E1", "B2 B4"))))
  expect board == sample()
}

test "saved pencil marks lose the squares that don't belong, and a beat with none left is blank" {
  (saved, kept) = each(
    ("", Mark.blank),
    ("A1 E1 B4", Mark.blank),
    ("C2 A1 B2 C2 Z26", Mark.penciled(squares("C2 B2"))),
  )

  expect Board.restored(sample().clues, [:blank, :penciled(squares(saved))]).marks[1] == kept
}

test "a number hides the pencil marks under it, which outlast saving and come back when it goes" {
  var board = sample()
  board.toggle_pencil(2, at("B2"))
  board.write(1, :numbered(at("B2")))
  expect board.penciled_at(at("B2")).is_empty()
  board = Board.restored(board.clues, board.marks)
  board.write(1, :blank)
  expect board.penciled_at(at("B2")) == [2]
}

test "the next unnumbered beat is onward, then backward, and then the first" {
  board = Board(flat_clues("", "B1 ? C1 C2 C3 ? B3 ? B2"))
  expect [6, 8, 3].map(beat => board.next_unnumbered(beat)) == [7, 7, 1]
  expect Board(flat_clues("", "B1 C1")).next_unnumbered(0) is none
}
