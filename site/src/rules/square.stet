import json { Json }

// Columns are named by letters, so there can't be more of them than the alphabet has.
pub type Coordinate = Int where 0 <= it < 26

// A square of the floor plan, counted from the top left corner.
pub data Square { x: Coordinate, y: Coordinate }
pub Square is Json

// The straight-line distance, squared. It's a whole number, so equal really means equal.
pub fn Square.distance_squared(self, other: Square) -> Int {
  (@x - other.x) * (@x - other.x) + (@y - other.y) * (@y - other.y)
}

// Whether the two share a side or a corner.
pub fn Square.touches(self, other: Square) -> Bool {
  self != other and (@x - other.x).abs() <= 1 and (@y - other.y).abs() <= 1
}

// The squares that touch this one.
pub fn Square.neighbors(self) -> List<Square> {
  claim never panics
  claim every other: Square { result.has(other) == @touches(other) }

  var found = List<Square>()
  for y in max(@y - 1, 0)..=min(@y + 1, 25) {
    for x in max(@x - 1, 0)..=min(@x + 1, 25) {
      if x != @x or y != @y { found.push(Square { x, y }) }
    }
  }

  found
}

pub fn column_name(x: Coordinate) -> Text { "{Char(u8(65 + x))}" }

// A name such as "C4".
pub fn Square.name(self) -> Text { "{column_name(@x)}{@y + 1}" }

pub fn Square.named(name: Str) -> Square? {
  letter = try name.bytes.first()
  if letter is not 'A'..='Z' { return none }
  row = try name[1..].parse_digits(10)
  Square { x: Int(letter) - 65, y: try Coordinate.of(row - 1) }
}

// For squares that are written in the source, as in `at("C4")`.
pub fn at(name: Str) -> Square { Square.named(name) else panic("that isn't a square's name") }
