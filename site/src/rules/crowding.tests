import ./generator { generate }
import ./square { at }

// The numbers are those that the player sees, which count from 1.
fn shown(penciled: [Int], selected: Int) -> (Text, Int) {
  var board = Board(generate(:manor, 3, :calm).clues)
  for number in penciled { board.toggle_pencil(number - 1, at("F4")) }
  found = shown_marks(board, at("F4"), selected - 1)
  (found.beats.map(beat => "{beat + 1}").join(" "), found.left_out)
}

test "nine marks all show, and a tenth leaves room for eight" {
  expect shown([], 2) == ("", 0)
  expect shown([2, 3, 4, 5, 6, 7, 8, 9, 29], 2) == ("2 3 4 5 6 7 8 9 29", 0)
  expect shown([2, 3, 4, 5, 6, 7, 8, 9, 10, 29], 1) == ("2 3 4 5 6 7 8 9", 2)
}

test "the eight are the nearest to the selected beat, and the earlier wins a tie" {
  eleven = [20, 19, 4, 5, 6, 7, 8, 9, 10, 11, 12]
  expect shown(eleven, 20) == ("7 8 9 10 11 12 19 20", 3)
  expect shown(eleven, 12) == ("5 6 7 8 9 10 11 12", 3)
  expect shown(eleven, 13) == ("6 7 8 9 10 11 12 19", 3)
}
