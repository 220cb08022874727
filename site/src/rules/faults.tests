import ./samples { flat_clues }

test "a move is faulty if it's against a glass or through a wall, once both ends are numbered" {
  board = Board(flat_clues("?+-++", "C2 C3 D2 ? D1"))
  expect [0, 1, 2, 3, 4].filter(beat => is_faulty(board, beat)) == [1, 2]
  expect first_fault(board) == 1
  expect [0, 1, 2, 3, 4].filter(beat => is_contradicted(board, 0, beat)) == [1]
}
