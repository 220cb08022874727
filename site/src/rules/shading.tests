import ./samples { flat_clues, names, squares }
import ./square { at }

// These are the squared distances from the glass, by which the answers below were worked out.
//
//        A  B  C    D
//     1  T  1  4 |  9
//     2  1  2  5 | 10
//     3  4  5  8   13
fn shading(strip: Str, prints: Str, beat: Int) -> Text {
  names(shaded(Board(flat_clues(strip, prints)), beat))
}

test "the moves from the footstep before are shaded by the reading" {
  expect shading("?+?", "C2 ? ?", 1) == "B1 C1 B2"
  expect shading("?-?", "C2 ? ?", 1) == "C3"
  expect shading("?=?", "C2 ? ?", 1) == "B3"
  expect shading("???", "C2 ? ?", 1) == "B1 C1 B2 B3 C3"
}

test "a marked footstep after narrows it too, but a blank one doesn't" {
  expect shading("?+-", "C2 ? A3", 1) == "B2"
  expect shading("?+=", "C2 ? ?", 1) == "B1 C1 B2"
}

test "with nothing marked nearby, it's every square where an agreeing move could end" {
  expect shading("??=", "D1 ? ?", 2) == "B1 A2 C2 B3"
}

test "a square that another footstep has is never shaded" {
  expect shading("?+??", "C2 ? ? B2", 1) == "B1 C1"
}

test "pencil marks are followed, even when they're wrong" {
  var board = Board(flat_clues("?+-?", "C2 ? ? ?"))
  board.write(1, :penciled(squares("C1 D2")))
  expect names(shaded(board, 2)) == "D3"
  expect moves(board, 2) == [Move { from: at("D2"), to: at("D3") }]
}

test "moves lead in from the footstep before, and out to the one after" {
  expect moves(Board(flat_clues("?+-", "C2 ? A3")), 1)
    == [Move { from: at("C2"), to: at("B2") }, Move { from: at("B2"), to: at("A3") }]
}
