// Makes all 59,994 puzzles, to see that each one ends, has its gaps and is what its link has always
// meant. Run it after a change to anything in site/src/rules:
//
//     stet build slow/every_night.stet && tmp/every_night
import codec
import parallel
import sha256 { sha256 }
import /site/src/rules/generator { Night, generate }
import /site/src/rules/levels { Level, Weather }
import /site/src/rules/puzzle { Puzzle }

table pinned(level: Level, weather: Weather) -> Str {
  :cottage   | :calm  => "c11b388e467ba2dd"
  :townhouse | :calm  => "e0a3860e4e70543a"
  :manor     | :calm  => "54e8806841a639ee"
  :cottage   | :storm => "e17168db5f7661e7"
  :townhouse | :storm => "5c76a47e25cd3b87"
  :manor     | :storm => "d61674d0a073e2c7"
}

// A calm night has just this many, and a stormy one has at least as many.
table calm_gaps(level: Level) -> Int {
  :cottage   => 9
  :townhouse => 25
  :manor     => 69
}

fn written_out(puzzle: Puzzle) -> Text {
  glasses = puzzle.clues.glasses.map(glass => {
    "{glass.square.name()} {glass.strip.map(reading => reading?.name else "missing").join(" ")}"
  })

  (glasses + puzzle.walk.map(square => square.name())).join(" ")
}

fn gaps(puzzle: Puzzle) -> Int {
  puzzle.clues.glasses.sum(glass => glass.strip[1..].count(reading => reading is none))
}

fn is_as_it_was(level: Level, weather: Weather) -> Bool {
  nights = List.filled_by(9999, index => Night(index + 1))
  made = parallel.map(nights, night => {
    puzzle = generate(level, night, weather)
    (written_out(puzzle), gaps(puzzle))
  })

  fingerprint = codec.hex(sha256(made.map(it => it.0).join("\n"))[..8])
  wanted_gaps = calm_gaps(level)
  odd_nights =
    made.count(it => if weather == :calm { it.1 != wanted_gaps } else { it.1 < wanted_gaps })
  Console.print(
    "{level.title}, {weather.name}: {fingerprint}, and {odd_nights} nights without {wanted_gaps} gaps"
  )
  fingerprint == pinned(level, weather) and odd_nights == 0
}

fn main() -> u8 {
  changed = Weather.all.sum(weather => Level.all.count(level => not is_as_it_was(level, weather)))
  if changed == 0 { return 0 }
  Log.line("Some night has changed, or has the wrong number of gaps.")
  1
}
