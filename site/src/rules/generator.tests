import ./samples { names, signs }

// A plain search, which shares neither the deduction nor the comparing of distances.
fn every_walk(clues: Clues, start: [Square]) -> List<List<Square>> {
  beat = start.size
  if beat == clues.beats() { return [start] }

  var walks = List<List<Square>>()
  for to in clues.house.floor() {
    from = start[beat - 1]
    if start.has(to) or not clues.house.can_step(from, to) { continue }
    if clues.prints[beat] is some(print) and print != to { continue }
    is_felt_right = clues.glasses.all(glass => {
      before = (from.x - glass.square.x).pow(2) + (from.y - glass.square.y).pow(2)
      after = (to.x - glass.square.x).pow(2) + (to.y - glass.square.y).pow(2)
      match glass.strip[beat] {
        some(:stronger) => after < before
        some(:fainter) => after > before
        some(:equal) => after == before
        none => true
      }
    })

    if is_felt_right { walks.append(every_walk(clues, start + [to])) }
  }

  walks
}

fn missing(puzzle: Puzzle) -> Int {
  puzzle.clues.glasses.sum(glass => glass.strip[1..].count(reading => reading is none))
}

test "a search of every walk finds just the one" {
  puzzle = generate(each(Level.all), each(1, 2, 3, 4, 5, 6, 7, 8, 9999))
  expect every_walk(puzzle.clues, [puzzle.clues.house.entrance]) == [puzzle.walk]
}

test "a puzzle has its level's size, two prints, and gaps in its strips" {
  level = each(Level.all)
  puzzle = generate(level, each(1..=8))
  expect puzzle.walk.size == level.beats and puzzle.clues.glasses.size == level.glasses
  expect puzzle.clues.prints.count(print => print is not none) == 2

  readings = level.glasses * (level.beats - 1)
  expect readings / 5 <= missing(puzzle) <= readings * level.missing / 100
}

// Links and saved marks name a puzzle by its house and night, so these mustn't change by accident.
test "the first nights stay the same" {
  cottage = generate(:cottage, 1)
  expect names(cottage.walk) == "B5 C5 D4 E4 F3 F2 F1 E1 E2 D2 C1 C2"
  expect cottage.clues.glasses.map(signs) == ["?--????+++-?", "?-+--+++-++-", "?+++=--????+"]
  expect names(generate(:townhouse, 1).walk[..8]) == "C6 B5 B4 B3 A2 B2 C1 B1"
  expect names(generate(:manor, 1).walk[..8]) == "E7 D6 C6 C7 B6 A6 A5 B5"
}
