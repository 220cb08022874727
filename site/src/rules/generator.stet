// Makes up each night's puzzle. Nothing here has to be trusted, since Puzzle checks what it's
// given.
import random { Rng }
import ./clues { Clues, record }
import ./deduction { needs_an_idea }
import ./house { Area, Furniture, House }
import ./levels { Level, Weather }
import ./puzzle { Puzzle }
import ./reasoning { Method, can_be_deduced }
import ./square { Square }

pub type Night = Int where 1 <= it <= 9999

// Each house has a stream of random numbers for each weather. The calm ones count from 0.
const first_stormy_stream = 100

// Glasses that stand closer than this, squared, would mostly say the same thing.
const least_table_distance = 9

// The puzzle has its level's size and limit on pencil marks. Its first and last footsteps are given
// and no others, and it starts at the front door.
spec fn suits(puzzle: Puzzle, level: Level, weather: Weather) -> Bool {
  clues = puzzle.clues
  puzzle.method == level.method(weather)
    and puzzle.walk.size == level.beats
    and puzzle.walk[0] == clues.house.entrance
    and clues.glasses.size == level.glasses
    and (every glass in clues.glasses {
      glass.strip.size == level.beats and not clues.house.is_floor(glass.square)
    })
    and every beat, print in clues.prints {
      (print is not none) == (beat == 0 or beat == level.beats - 1)
    }
}

// The same house, night and weather always have the same puzzle.
pub fn generate(level: Level, night: Night, weather: Weather) -> Puzzle {
  claim suits(result, level, weather)

  // All that's claimed below of each weather's puzzles holds of this one.
  claim if weather == :calm and generate_calm(level, night) returns calm { result == calm }
  claim if weather == :storm and generate_stormy(level, night) returns stormy { result == stormy }

  match weather {
    :calm => generate_calm(level, night)
    :storm => generate_stormy(level, night)
  }
}

fn generate_calm(level: Level, night: Night) -> Puzzle {
  claim suits(result, level, :calm) and not result.method.has_ideas
  claim result.method.patience <= match level {
    :cottage => 2
    :townhouse => 3
    :manor => 5
  }

  var (full, rng) = calm_start(level, night)
  with_gaps(full, edit rng, at_most: level.calm_gaps)
}

// A calm night before anything is erased, and the random numbers that it goes on with.
fn calm_start(level: Level, night: Night) -> (Puzzle, Rng) {
  claim suits(result.0, level, :calm)

  var rng = random.stream(night, Int(level))
  loop {
    if with_every_reading(level, :calm, edit rng) is some(puzzle) { return (puzzle, rng) }
  }
}

// A stormy night loses every reading that it can do without, which often leaves the shading short
// of the walk.
fn generate_stormy(level: Level, night: Night) -> Puzzle {
  claim suits(result, level, :storm)
  claim result.method.patience <= if level == :manor { 6 } else { 4 }
  claim every patience: Int {
    not can_be_deduced(result.clues, result.walk, Method { patience })
  }

  claim if generate_calm(level, night) returns calm { result.walk != calm.walk }

  // These are a calm night's gaps. A strip's first beat is empty, but isn't one.
  claim result.clues.glasses.sum(glass => glass.strip.count(reading => reading is none) - 1)
    >= match level {
      :cottage => 9
      :townhouse => 25
      :manor => 69
    }

  calm_walk = calm_start(level, night).0.walk
  var rng = random.stream(night, first_stormy_stream + Int(level))
  loop {
    full = with_every_reading(level, :storm, edit rng) else continue
    if full.walk == calm_walk { continue }
    puzzle = with_gaps(full, edit rng)
    if puzzle.clues.gaps() >= level.calm_gaps and needs_an_idea(puzzle.clues) { return puzzle }
  }
}

// One try, which fails if the creature is cornered, sees too little of the house, or leaves a walk
// that can't be deduced.
fn with_every_reading(level: Level, weather: Weather, edit rng: Rng) -> Puzzle? {
  claim if result is some(puzzle) { suits(puzzle, level, weather) }

  var house = level.house()
  tables = try place_tables(edit house, level.glasses, edit rng)
  walk = try wander(house, level.beats, edit rng)
  rooms_seen = house.rooms.count(room => walk.any(square => room.area.has(square)))
  if rooms_seen * 2 <= house.rooms.size { return none }

  glasses = tables.map(square => record(square, walk))
  prints = List.filled_by(walk.size, beat => {
    if beat == 0 or beat == walk.size - 1 { some(walk[beat]) } else { none }
  })

  Puzzle.of(Clues { house, glasses, prints }, level.method(weather))
}

fn place_tables(edit house: House, count: Int, edit rng: Rng) -> List<Square>? {
  require count >= 0
  claim if result is some(squares) {
    squares.size == count and every square in squares { not house.is_floor(square) }
  }

  var spots = house.floor().filter(square => not is_by_a_door(house, square))
  var tables = List<Square>()
  for _ in 0..count {
    square = try rng.choice(spots)
    spots.retain(other => other.distance_squared(square) >= least_table_distance)
    house.furniture.push(Furniture { kind: :table, area: Area { first: square, last: square } })
    tables.push(square)
  }

  tables.sorted_by(square => (square.x, square.y))
}

fn is_by_a_door(house: House, square: Square) -> Bool {
  square == house.entrance or house.doorways.any(door => square == door.from or square == door.to)
}

fn wander(house: House, beats: Int, edit rng: Rng) -> List<Square>? {
  require beats >= 1
  claim if result is some(walk) { walk.size == beats and walk[0] == house.entrance }

  floor = house.floor()
  var walk: List<Square> = [house.entrance]
  while walk.size < beats {
    here = walk[walk.size - 1]
    choices = floor.filter(to => house.can_step(here, to) and not walk.has(to))
    chosen = try rng.weighted(choices.map(to => appeal(house, walk, to)))
    walk.push(choices[chosen])
  }

  walk
}

// The creature is nosy: it likes doors, and parts of the house where it hasn't been.
fn appeal(house: House, walk: [Square], to: Square) -> F64 {
  crowding = F64(walk.count(square => square.touches(to)))
  (if is_by_a_door(house, to) { 3.0 } else { 1.0 }) / (crowding * crowding)
}

// Erases readings in a random order, until the deduction needs all that are left or `at_most` have
// gone.
fn with_gaps(take full: Puzzle, edit rng: Rng, at_most: Int? = none) -> Puzzle {
  claim result.walk == full.walk
  claim every level: Level {
    every weather: Weather {
      if suits(full, level, weather) { suits(result, level, weather) }
    }
  }

  var readings = List<(Int, Int)>()
  for glass in 0..full.clues.glasses.size {
    for beat in 1..full.clues.beats() { readings.push((glass, beat)) }
  }

  rng.shuffle(edit readings)
  var puzzle = full, erased = 0
  for (glass, beat) in readings {
    if erased == at_most { break }
    if puzzle.erase(glass, beat) { erased += 1 }
  }

  puzzle
}
