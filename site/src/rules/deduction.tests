import ./samples { flat_clues, squares }

// shading.tests has the distances from the glass.
test "a run of single shaded squares is numbered" {
  expect solution(flat_clues("?=-", "C2 ? ?"), 1) == squares("C2 B3 C3")
}

test "it works backward from a print too" {
  expect solution(flat_clues("?+=", "? ? B3"), 1) == squares("C3 C2 B3")
}

test "a choice that's settled only later needs the patience to pencil it in" {
  // The second footstep is on B1, C1 or B2, and only B1 has an equal move.
  clues = flat_clues("?+=", "C2 ? ?")
  expect solution(clues, 2) is none
  expect solution(clues, 3) == squares("C2 B1 A2")
}

test "clues that fit two walks, or none, have no solution" {
  expect solution(flat_clues("?+-", "C2 ? C1"), 9) is none
  expect solution(flat_clues("?=", "D1 ?"), 9) is none
}
