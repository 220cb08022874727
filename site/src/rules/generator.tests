import codec
import sha256 { sha256 }
import ./samples { names, signs, with_shading_alone }

// A plain search, which shares neither the deduction nor the comparing of distances.
fn every_walk(clues: Clues, start: [Square]) -> List<List<Square>> {
  beat = start.size
  if beat == clues.beats() { return [start] }

  var walks = List<List<Square>>()
  for to in clues.house.floor() {
    from = start[beat - 1]
    if start.has(to) or not clues.house.can_step(from, to) { continue }
    if clues.prints[beat] is some(print) and print != to { continue }
    is_felt_right = clues.glasses.all(glass => {
      before = (from.x - glass.square.x).pow(2) + (from.y - glass.square.y).pow(2)
      after = (to.x - glass.square.x).pow(2) + (to.y - glass.square.y).pow(2)
      match glass.strip[beat] {
        some(:stronger) => after < before
        some(:fainter) => after > before
        some(:equal) => after == before
        none => true
      }
    })

    if is_felt_right { walks.append(every_walk(clues, start + [to])) }
  }

  walks
}

fn missing(puzzle: Puzzle) -> Int {
  puzzle.clues.glasses.sum(glass => glass.strip[1..].count(reading => reading is none))
}

test "a search of every walk finds just the one on a calm night" {
  puzzle = generate(each(Level.all), each(1, 2, 3, 4, 5, 6, 7, 8, 9999), :calm)
  expect every_walk(puzzle.clues, [puzzle.clues.house.entrance]) == [puzzle.walk]
}

test "a calm night has its level's size, two prints, and gaps in its strips" {
  (level, percent) = each((Level.cottage, 30), (Level.townhouse, 45), (Level.manor, 60))
  puzzle = generate(level, each(1..=8), :calm)
  expect puzzle.walk.size == level.beats and puzzle.clues.glasses.size == level.glasses
  expect puzzle.clues.prints.count(print => print is not none) == 2

  readings = level.glasses * (level.beats - 1)
  expect missing(puzzle) == readings * percent / 100
}

fn glasses(puzzle: Puzzle) -> List<Text> {
  puzzle.clues.glasses.map(glass => "{glass.square.name()} {signs(glass)}")
}

// Links and saved marks name a puzzle by its house, night and weather, so these mustn't change by
// accident.
test "the first calm nights stay the same" {
  cottage = generate(:cottage, 1, :calm)
  expect names(cottage.walk) == "B5 C5 D4 E4 F3 F2 F1 E1 E2 D2 C1 C2"
  expect glasses(cottage) == ["A5 ?--????+++-?", "B1 ?-+--+++-++-", "E3 ?+++=--????+"]

  townhouse = generate(:townhouse, 1, :calm)
  expect names(townhouse.walk) == "C6 B5 B4 B3 A2 B2 C1 B1 C2 D2 E3 E2 F1 G2 G3 G4 F5 F6 G5 H4"
  expect glasses(townhouse)
    == ["D6 ?--??+??++?-?+?+++??", "F2 ??++-++??+++=??-??+?", "G6 ??-???=-+?+-??++++=?"]

  manor = generate(:manor, 1, :calm)
  expect names(manor.walk)
    == "E7 D6 C6 C7 B6 A6 A5 B5 B4 A3 A2 B3 C3 D3 E3 F3 F4 F5 F6 G6 H6 I7 I6 J5 I5 I4 J3 I2 H2 G1"
  expect glasses(manor) == [
    "C1 ?+?-+?+??+?=???----???+??+?+?+",
    "C5 ??+???+???-??--?++--??+???????",
    "G4 ?=?--??++-?+?+????-?-??-???++?",
    "H7 ?????-?+???+??+??++?+??-+???+?",
  ]
}

// All that a link stands for: the walk, the glasses, the prints and every step that can be taken.
fn written_out(puzzle: Puzzle) -> Text {
  house = puzzle.clues.house
  floor = house.floor()
  steps = floor.map(from => names([from] + floor.filter(to => house.can_step(from, to))))
  prints = puzzle.clues.prints.map(print => print?.name() else "?").join(" ")
  (glasses(puzzle) + steps + [names(puzzle.walk), prints]).join("\n")
}

fn fingerprint(puzzles: [Puzzle]) -> Text {
  codec.hex(sha256(puzzles.map(puzzle => written_out(puzzle)).join("\n\n"))[..8])
}

const sampled_nights: List<Night> = [2, 3, 4, 5, 6, 7, 8, 9, 10, 100, 256, 1000, 5000, 9998, 9999]

// A change to a rare branch, such as what makes a try fail, can leave the first nights as they
// were.
test "early, middle and late calm nights stay the same" {
  set_time_limit(120s)
  (level, pinned) = each(
    (Level.cottage, "b80db0990a170b7b"),
    (Level.townhouse, "331ee3422ead2723"),
    (Level.manor, "bbd206ce5c46e3a5"),
  )
  expect fingerprint(sampled_nights.map(night => generate(level, night, :calm))) == pinned
}

test "a search of every walk finds just the one on a stormy night" {
  set_time_limit(120s)
  puzzle = generate(each(Level.all), each(1, 2, 3, 9999), :storm)
  expect every_walk(puzzle.clues, [puzzle.clues.house.entrance]) == [puzzle.walk]
}

test "a stormy night has the calm one's plan and size, at least its gaps, and another walk" {
  set_time_limit(120s)
  (level, night) = (each(Level.all), each(1, 2, 3, 9999))
  (calm, stormy) = (generate(level, night, :calm), generate(level, night, :storm))
  house = stormy.clues.house
  expect House { ..house, furniture: house.furniture.filter(piece => piece.kind != :table) }
    == level.house()
  expect stormy.walk.size == calm.walk.size and stormy.walk != calm.walk
  expect stormy.clues.glasses.size == calm.clues.glasses.size and missing(stormy) >= missing(calm)
  expect stormy.clues.prints.count(print => print is not none) == 2
}

test "Pencil shaded and lone squares solve a calm night, and never a stormy one" {
  set_time_limit(120s)
  (level, night) = (each(Level.all), each(1, 2, 3, 9999))
  expect with_shading_alone(generate(level, night, :calm).clues).is_solved()
  expect not with_shading_alone(generate(level, night, :storm).clues).is_solved()
}

test "stormy nights stay the same" {
  set_time_limit(120s)
  (level, pinned) = each(
    (Level.cottage, "a9f9c04cc975de44"),
    (Level.townhouse, "a9a10f8aa57510a1"),
    (Level.manor, "069de90c3b2ea09e"),
  )
  expect fingerprint(([1] + sampled_nights).map(night => generate(level, night, :storm))) == pinned
}
