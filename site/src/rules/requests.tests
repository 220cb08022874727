import ./samples { flat_clues, squares }
import ./square { at }

fn with_second(mark: Mark) -> Board {
  var board = Board(flat_clues("????", "C2 ? ? ?"))
  board.write(1, mark)
  board
}

test "a pencil mark that a number hides isn't asked for" {
  var board = with_second(:penciled(squares("B1 C1 A2 A3")))
  board.write(3, :numbered(at("A3")))
  expect request(board, :step(1, :penciled(squares("B1 C1")))).squares == squares("A2")
}

test "one change may rub out several marks, so long as each was asked for" {
  before = with_second(:penciled(squares("B1 C1 A2 A3 D1")))
  asked = request(before, :step(1, :penciled(squares("B1 C1"))))
  (kept, left) = each(
    ("B1 C1 A3", some(Request { beat: 1, squares: squares("A3") })),
    ("B1 A3", none),
    ("B1 C1", none),
  )

  expect asked.left_after(before, with_second(:penciled(squares(kept)))) == left
}
