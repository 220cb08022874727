// A flat that's small enough to work out by hand. T is a table with a glass on it, and the only
// doorway is in the bottom row.
//
//        A B C   D
//     1  T . . | .
//     2  . . . | .
//     3  . . .   .
import ./board { Board }
import ./clues { Clues, Glass, Tremble }
import ./house { Area, Doorway, Furniture, House, Room }
import ./shading { places, shaded_in_pencil }
import ./square { Square, at }

pub fn squares(names: Str) -> List<Square> { names.words().list().map(name => at(name)) }

pub fn names(list: [Square]) -> Text { list.map(square => square.name()).join(" ") }

pub fn flat() -> House {
  House {
    columns: 4,
    rows: 3,
    entrance: at("B3"),
    rooms: [
      Room { name: "Parlor", area: Area { first: at("A1"), last: at("C3") }, flooring: :boards },
      Room { name: "Hall", area: Area { first: at("D1"), last: at("D3") }, flooring: :tiles },
    ],
    doorways: [Doorway { from: at("C3"), to: at("D3") }],
    furniture: [Furniture { kind: :table, area: Area { first: at("A1"), last: at("A1") } }],
  }
}

table reading_of(sign: u8) -> Tremble? {
  '+'  => some(:stronger)
  '-'  => some(:fainter)
  '='  => some(:equal)
  else => none
}

// The strip is written as in "?+=-", and the prints as in "B3 ? ? C1".
pub fn flat_clues(strip: Str, prints: Str) -> Clues {
  Clues {
    house: flat(),
    glasses: [Glass { square: at("A1"), strip: strip.bytes.map(sign => reading_of(sign)) }],
    prints: prints.words().list().map(name => Square.named(name)),
  }
}

table sign_of(reading: Tremble?) -> Str {
  some(:stronger) => "+"
  some(:fainter)  => "-"
  some(:equal)    => "="
  none            => "?"
}

pub fn signs(glass: Glass) -> Text { glass.strip.map(reading => sign_of(reading)).join("") }

// Presses Pencil shaded on every beat, and numbers each that's left with one square, until nothing
// changes.
pub fn with_shading_alone(clues: Clues) -> Board {
  var board = Board(clues)
  loop {
    before = board.marks
    for beat in 0..board.beats() {
      if shaded_in_pencil(board, beat) is some(mark) { board.write(beat, mark) }
      if places(board, beat) is [only] { board.write(beat, :numbered(only)) }
    }

    if board.marks == before { return board }
  }
}
