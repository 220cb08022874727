// The floor plan, and where a creature can step on it.
import ./square { Coordinate, Square }

// A rectangle of squares, which includes both of these corners.
pub data Area { first: Square, last: Square }

pub fn Area.has(self, square: Square) -> Bool {
  @first.x <= square.x <= @last.x and @first.y <= square.y <= @last.y
}

pub type Flooring = boards | tiles | carpet | flagstones
pub data Room { name: Text, area: Area, flooring: Flooring }

// A gap in the wall between two squares that share a side.
pub data Doorway { from: Square, to: Square }

pub type Furnishing = table | sofa | bed | bath | stove | shelves | piano | fern
pub data Furniture { kind: Furnishing, area: Area }

pub data House {
  columns: Coordinate,
  rows: Coordinate,
  // The square inside the front door, which is in the bottom row.
  entrance: Square,
  rooms: List<Room>,
  doorways: List<Doorway> = [],
  furniture: List<Furniture> = [],
}

pub fn House.is_floor(self, square: Square) -> Bool {
  square.x < @columns and square.y < @rows and not @furniture.any(piece => piece.area.has(square))
}

// All the squares that can be stood on, row by row.
pub fn House.floor(self) -> List<Square> {
  claim every square: Square { result.has(square) == @is_floor(square) }

  var squares = List<Square>()
  for y in 0..@rows {
    for x in 0..@columns {
      square = Square { x, y }
      if @is_floor(square) { squares.push(square) }
    }
  }

  squares
}

// A step goes to any of the eight squares around, but it leaves a room only straight through a
// doorway.
pub fn House.can_step(self, from: Square, to: Square) -> Bool {
  from.touches(to) and @is_floor(from) and @is_floor(to) and not @has_wall_between(from, to)
}

pub fn House.has_wall_between(self, a: Square, b: Square) -> Bool {
  not @rooms.any(room => room.area.has(a) and room.area.has(b))
    and not @doorways.has(Doorway { from: a, to: b })
    and not @doorways.has(Doorway { from: b, to: a })
}
