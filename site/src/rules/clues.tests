import ./samples { flat_clues, squares }
import ./square { at }

expect tremble(at("A1"), at("C3"), at("B3")) == :stronger
expect tremble(at("A1"), at("B3"), at("C3")) == :fainter
expect tremble(at("A1"), at("B3"), at("C2")) == :equal

test "distance is measured in a straight line, and not by counting squares" {
  // Both squares are four straight steps from the glass, but they're at 10 and 8 squared.
  expect tremble(at("A1"), at("D2"), at("C3")) == :stronger

  // Both are three diagonal or straight steps away, but they're at 9 and 10 squared.
  expect tremble(at("A1"), at("D1"), at("D2")) == :fainter
}

test "a glass records each footstep but the first" {
  glass = record(at("A1"), squares("C3 B3 C2 C1 B2 A3"))
  expect glass == flat_clues("?+=++-", "").glasses[0]
}

test "a walk has to keep every rule" {
  clues = flat_clues("?+??", "C3 ? ? ?")
  expect clues.is_solved_by(squares("C3 B3 C2 C1"))

  too_short = "C3 B3 C2"
  misses_the_print = "C2 B2 B1 C1"
  against_the_glass = "C3 D3 D2 D1"
  revisits = "C3 B3 C2 C3"
  jumps = "C3 B3 B1 C1"
  through_a_wall = "C3 C2 D2 D1"
  onto_the_table = "C3 B3 B2 A1"
  for walk in [
    too_short,
    misses_the_print,
    against_the_glass,
    revisits,
    jumps,
    through_a_wall,
    onto_the_table,
  ] {
    expect not clues.is_solved_by(squares(walk))
  }
}
