// Makes all 29,997 puzzles, to see that each one ends, has its gaps and is what its link has always
// meant. Run it after a change to anything in site/src/rules:
//
//     stet build slow/every_night.stet && tmp/every_night
import codec
import parallel
import sha256 { sha256 }
import /site/src/rules/generator { Night, generate }
import /site/src/rules/levels { Level }
import /site/src/rules/puzzle { Puzzle }

table pinned(level: Level) -> Str {
  :cottage   => "c11b388e467ba2dd"
  :townhouse => "e0a3860e4e70543a"
  :manor     => "54e8806841a639ee"
}

fn written_out(puzzle: Puzzle) -> Text {
  glasses = puzzle.clues.glasses.map(glass => {
    "{glass.square.name()} {glass.strip.map(reading => reading?.name else "missing").join(" ")}"
  })

  (glasses + puzzle.walk.map(square => square.name())).join(" ")
}

fn gaps(puzzle: Puzzle) -> Int {
  puzzle.clues.glasses.sum(glass => glass.strip[1..].count(reading => reading is none))
}

fn is_as_it_was(level: Level) -> Bool {
  nights = List.filled_by(9999, index => Night(index + 1))
  made = parallel.map(nights, night => {
    puzzle = generate(level, night)
    (written_out(puzzle), gaps(puzzle))
  })

  fingerprint = codec.hex(sha256(made.map(it => it.0).join("\n"))[..8])
  wanted_gaps = level.glasses * (level.beats - 1) * level.missing / 100
  odd_nights = made.count(it => it.1 != wanted_gaps)
  Console.print("{level.title}: {fingerprint}, and {odd_nights} nights without {wanted_gaps} gaps")
  fingerprint == pinned(level) and odd_nights == 0
}

fn main() -> u8 {
  if Level.all.count(level => not is_as_it_was(level)) == 0 { return 0 }
  Log.line("Some night has changed, or has the wrong number of gaps.")
  1
}
