// Everything that the player is told, and what it takes for a walk to fit it.
//
// A walk is a list of squares with one for each beat. Beats count from 0 here, and from 1 on the
// page.
import ./house { House }
import ./square { Square }

pub type Tremble = stronger | fainter | equal

spec fn squared(n: Int) -> Int { n * n }

// What a glass feels of a step, by Pythagoras. The claims use this in place of the code's own sums.
pub spec fn is_felt_as(reading: Tremble, glass: Square, from: Square, to: Square) -> Bool {
  before = squared(from.x - glass.x) + squared(from.y - glass.y)
  after = squared(to.x - glass.x) + squared(to.y - glass.y)
  match reading {
    :stronger => after < before
    :fainter => after > before
    :equal => after == before
  }
}

// How a step feels to a glass, next to the footstep before it.
pub fn tremble(glass: Square, from: Square, to: Square) -> Tremble {
  claim every reading: Tremble { (result == reading) == is_felt_as(reading, glass, from, to) }

  change = glass.distance_squared(to) - glass.distance_squared(from)
  if change < 0 { :stronger } else if change > 0 { :fainter } else { :equal }
}

// The strip has a place for each beat, which is none if the reading is missing. The first beat
// never has one, since there's nothing to compare it with.
pub data Glass { square: Square, strip: List<Tremble?> }

pub fn Glass.reading(self, beat: Int) -> Tremble? {
  claim result == if 0 <= beat < @strip.size { @strip[beat] } else { none }

  try @strip.get(beat)
}

// A missing reading agrees with any step.
pub fn Glass.agrees(self, beat: Int, from: Square, to: Square) -> Bool {
  claim result
    == if 0 <= beat < @strip.size and @strip[beat] is some(recorded) {
      is_felt_as(recorded, @square, from, to)
    }

  reading = @reading(beat) else return true
  reading == tremble(@square, from, to)
}

// `prints` has a place for each beat, with a square wherever that footstep left a muddy print.
pub data Clues { house: House, glasses: List<Glass>, prints: List<Square?> }

pub fn Clues.beats(self) -> Size { @prints.size }

// How many readings are missing. The first beat never has one, which isn't a gap.
pub fn Clues.gaps(self) -> Int {
  @glasses.sum(glass => glass.strip.count(reading => reading is none) - 1)
}

// Whether the footstep on this beat could have gone from one square to the other.
pub fn Clues.allows_move(self, beat: Int, from: Square, to: Square) -> Bool {
  claim never panics
  claim result
    == (@house.can_step(from, to) and every glass in @glasses { glass.agrees(beat, from, to) })

  @house.can_step(from, to) and @glasses.all(glass => glass.agrees(beat, from, to))
}

// The rules of the puzzle, all in one place.
pub spec fn fits(clues: Clues, walk: [Square]) -> Bool {
  walk.size == clues.prints.size and every beat, square in walk {
    clues.house.is_floor(square)
      and (clues.prints[beat] is none or clues.prints[beat] == square)
      and (beat == 0 or clues.allows_move(beat, walk[beat - 1], square))
      and every earlier in 0..beat { walk[earlier] != square }
  }
}

pub fn Clues.is_solved_by(self, walk: [Square]) -> Bool {
  claim result == fits(self, walk)

  if walk.size != @beats() { return false }
  for beat, square in walk {
    if not @house.is_floor(square) or walk[..beat].has(square) { return false }
    if @prints[beat] is some(print) and print != square { return false }
    if beat > 0 and not @allows_move(beat, walk[beat - 1], square) { return false }
  }

  true
}

// What a glass on this square records of a whole walk.
pub fn record(square: Square, walk: [Square]) -> Glass {
  claim result.square == square and result.strip.size == walk.size
  claim result.reading(0) is none
  claim every beat in 1..walk.size {
    result.strip[beat] is some(reading) and is_felt_as(reading, square, walk[beat - 1], walk[beat])
  }

  // A glass never speaks against the walk that it recorded.
  claim every beat in 1..walk.size { result.agrees(beat, walk[beat - 1], walk[beat]) }

  strip = List.filled_by(walk.size, beat => {
    if beat == 0 { none } else { some(tremble(square, walk[beat - 1], walk[beat])) }
  })

  Glass { square, strip }
}
