import ./clues { Clues, Glass, fits }
import ./deduction { solution }
import ./reasoning { Method, can_be_deduced }
import ./square { Square }

// Only this file can make or change a puzzle, so every one that reaches the page keeps these
// claims.
pub type Puzzle {
  pub readonly clues: Clues,
  pub readonly walk: List<Square>,
  pub readonly method: Method,
}
  // The walk fits the clues, and no other walk does.
  claim fits(@clues, @walk)
  claim every other: List<Square> {
    if fits(@clues, other) { other == @walk }
  }
  // It can be deduced from the clues, with no guessing.
  claim can_be_deduced(@clues, @walk, @method)

pub fn Puzzle.of(clues: Clues, method: Method) -> Puzzle? {
  claim if result is some(puzzle) { puzzle.clues == clues and puzzle.method == method }
  claim every walk: List<Square> {
    if fits(clues, walk) and can_be_deduced(clues, walk, method) { result is not none }
  }

  Puzzle { clues, walk: try solution(clues, method), method }
}

// The two sets of clues differ only in that the second lacks this one reading.
spec fn lacks_only(before: Clues, after: Clues, glass: Int, beat: Int) -> Bool {
  after.house == before.house
    and after.prints == before.prints
    and after.glasses.size == before.glasses.size
    and every index, was in before.glasses {
      now = after.glasses[index]
      now.square == was.square
        and now.strip.size == was.strip.size
        and every place, reading in was.strip {
          now.strip[place] == if index == glass and place == beat { none } else { reading }
        }
    }
}

// Erases a reading, but only if the walk can still be deduced without it.
pub fn Puzzle.erase(edit self, glass: Int, beat: Int) -> Bool {
  claim @walk == old @walk and @method == old @method
  claim if result { @clues.glasses[glass].reading(beat) is none } else { identical(self, old self) }
  claim if result { lacks_only(old @clues, @clues, glass, beat) }

  // It refuses only a reading that the deduction needs.
  claim result or any needy: Clues {
    lacks_only(@clues, needy, glass, beat) and not can_be_deduced(needy, @walk, @method)
  }

  var fewer = @clues
  fewer.glasses[glass].strip[beat] = none
  if solution(fewer, @method) != @walk { return false }
  @clues = fewer
  true
}
