// Everything that the player is told, and what it takes for a walk to fit it.
//
// A walk is a list of squares with one for each beat. Beats count from 0 here, and from 1 on the
// page.
import ./house { House }
import ./square { Square }

pub type Tremble = stronger | fainter | equal

spec fn squared(n: Int) -> Int { n * n }

// How a step feels to a glass, next to the footstep before it.
pub fn tremble(glass: Square, from: Square, to: Square) -> Tremble {
  spec before = squared(from.x - glass.x) + squared(from.y - glass.y)
  spec after = squared(to.x - glass.x) + squared(to.y - glass.y)
  claim (result == :stronger) == (after < before)
  claim (result == :equal) == (after == before)

  change = glass.distance_squared(to) - glass.distance_squared(from)
  if change < 0 { :stronger } else if change > 0 { :fainter } else { :equal }
}

// The strip has a place for each beat, which is none if the reading is missing. The first beat
// never has one, since there's nothing to compare it with.
pub data Glass { square: Square, strip: List<Tremble?> }

pub fn Glass.reading(self, beat: Int) -> Tremble? { try @strip.get(beat) }

// A missing reading agrees with any step.
pub fn Glass.agrees(self, beat: Int, from: Square, to: Square) -> Bool {
  reading = @reading(beat) else return true
  reading == tremble(@square, from, to)
}

// `prints` has a place for each beat, with a square wherever that footstep left a muddy print.
pub data Clues { house: House, glasses: List<Glass>, prints: List<Square?> }

pub fn Clues.beats(self) -> Size { @prints.size }

// Whether the footstep on this beat could have gone from one square to the other.
pub fn Clues.allows_move(self, beat: Int, from: Square, to: Square) -> Bool {
  @house.can_step(from, to) and @glasses.all(glass => glass.agrees(beat, from, to))
}

// The rules of the puzzle, all in one place.
pub spec fn fits(clues: Clues, walk: [Square]) -> Bool {
  walk.size == clues.prints.size and every beat, square in walk {
    clues.house.is_floor(square)
      and (clues.prints[beat] is none or clues.prints[beat] == square)
      and (beat == 0 or clues.allows_move(beat, walk[beat - 1], square))
      and every earlier in 0..beat { walk[earlier] != square }
  }
}

pub fn Clues.is_solved_by(self, walk: [Square]) -> Bool {
  claim result == fits(self, walk)

  if walk.size != @beats() { return false }
  for beat, square in walk {
    if not @house.is_floor(square) or walk[..beat].has(square) { return false }
    if @prints[beat] is some(print) and print != square { return false }
    if beat > 0 and not @allows_move(beat, walk[beat - 1], square) { return false }
  }

  true
}

// What a glass on this square records of a whole walk.
pub fn record(square: Square, walk: [Square]) -> Glass {
  strip = List.filled_by(walk.size, beat => {
    if beat == 0 { none } else { some(tremble(square, walk[beat - 1], walk[beat])) }
  })

  Glass { square, strip }
}
