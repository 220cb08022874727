import ./clues { Clues, fits }
import ./deduction { solution }
import ./square { Square }

// Only this file can make or change a puzzle, so every one that reaches the page keeps these
// claims.
pub type Puzzle {
  pub readonly clues: Clues,
  pub readonly walk: List<Square>,
  pub readonly patience: Int,
}
  // The walk fits the clues, and no other walk does.
  claim fits(@clues, @walk)
  claim every other: List<Square> {
    if fits(@clues, other) { other == @walk }
  }
  // It can be deduced from the clues, with no guessing.
  claim solution(@clues, @patience) == @walk

pub fn Puzzle.of(clues: Clues, patience: Int) -> Puzzle? {
  claim if result is some(puzzle) { puzzle.clues == clues and puzzle.patience == patience }

  Puzzle { clues, walk: try solution(clues, patience), patience }
}

// Erases a reading, but only if the walk can still be deduced without it.
pub fn Puzzle.erase(edit self, glass: Int, beat: Int) -> Bool {
  claim @walk == old @walk and @patience == old @patience
  claim if result { @clues.glasses[glass].reading(beat) is none } else { identical(self, old self) }

  var fewer = @clues
  fewer.glasses[glass].strip[beat] = none
  if solution(fewer, @patience) != @walk { return false }
  @clues = fewer
  true
}
