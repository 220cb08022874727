import ./samples { flat_clues, squares }

test "a reading is erased if the walk doesn't depend on it, and otherwise it stays" {
  var puzzle = Puzzle.of(flat_clues("?=--", "C2 ? ? ?"), Method { patience: 1 })
    else panic("there's no puzzle")
  expect puzzle.walk == squares("C2 B3 C3 D3")

  // C3 is the only fainter move from B3, and without that reading there are others.
  expect not puzzle.erase(0, 2)

  // From C3, B2 would do as well.
  expect not puzzle.erase(0, 3)

  puzzle = Puzzle.of(flat_clues("?=--", "C2 ? ? D3"), Method { patience: 1 })
    else panic("there's no puzzle")
  expect puzzle.erase(0, 2) and puzzle.erase(0, 3) and not puzzle.erase(0, 1)
  expect puzzle.clues == flat_clues("?=??", "C2 ? ? D3")
}
