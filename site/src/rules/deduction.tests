import ./samples { flat_clues, squares }

// shading.tests has the distances from the glass.
test "a run of single shaded squares is numbered" {
  expect solution(flat_clues("?=-", "C2 ? ?"), Method { patience: 1 }) == squares("C2 B3 C3")
}

test "it works backward from a print too" {
  expect solution(flat_clues("?+=", "? ? B3"), Method { patience: 1 }) == squares("C3 C2 B3")
}

test "a choice that's settled only later needs the patience to pencil it in" {
  // The second footstep is on B1, C1 or B2, and only B1 has an equal move.
  clues = flat_clues("?+=", "C2 ? ?")
  expect solution(clues, Method { patience: 2 }) is none
  expect solution(clues, Method { patience: 3 }) == squares("C2 B1 A2")
}

test "clues that fit two walks, or none, have no solution" {
  expect solution(flat_clues("?+-", "C2 ? C1"), Method { patience: 9 }) is none
  expect solution(flat_clues("?=", "D1 ?"), Method { patience: 9 }) is none
}

test "where the shading gets stuck with any patience, an idea can finish the walk" {
  // The first needs a turn, and the second a pair.
  (clues, walk) = each(
    (flat_clues("??+??", "A3 ? ? ? A2"), "A3 B3 B2 B1 A2"),
    (flat_clues("?+?=?", "C2 ? ? ? B2"), "C2 C1 B1 A2 B2"),
  )

  expect solution(clues, Method { patience: 99 }) is none
  expect solution(clues, Method { patience: 4, has_ideas: true }) == squares(walk)
  expect solution(clues, Method { patience: 1, has_ideas: true }) is none
}
