// The floor plan, and where a creature can step on it.
import ./square { Coordinate, Square }

// A rectangle of squares, which includes both of these corners.
pub data Area { first: Square, last: Square }

pub fn Area.has(self, square: Square) -> Bool {
  @first.x <= square.x <= @last.x and @first.y <= square.y <= @last.y
}

pub type Flooring = boards | tiles | carpet | flagstones
pub data Room { name: Text, area: Area, flooring: Flooring }

// An opening in the wall between two squares that share a side.
pub data Doorway { from: Square, to: Square }
  where (from.x - to.x).abs() + (from.y - to.y).abs() == 1

pub type Furnishing = table | sofa | bed | bath | stove | shelves | piano | fern
pub data Furniture { kind: Furnishing, area: Area }

pub data House {
  columns: Coordinate,
  rows: Coordinate,
  // The square inside the front door, which is in the bottom row.
  entrance: Square,
  rooms: List<Room>,
  doorways: List<Doorway> = [],
  furniture: List<Furniture> = [],
}

// The claims have their own words for the floor plan, so that no slip can be in them and the code.
spec fn covers(area: Area, square: Square) -> Bool {
  area.first.x <= square.x
    and square.x <= area.last.x
    and area.first.y <= square.y
    and square.y <= area.last.y
}

spec fn is_clear(house: House, square: Square) -> Bool {
  square.x < house.columns
    and square.y < house.rows
    and every piece in house.furniture { not covers(piece.area, square) }
}

spec fn share_a_room(house: House, a: Square, b: Square) -> Bool {
  any room in house.rooms { covers(room.area, a) and covers(room.area, b) }
}

spec fn share_a_doorway(house: House, a: Square, b: Square) -> Bool {
  any door in house.doorways {
    (door.from == a and door.to == b) or (door.from == b and door.to == a)
  }
}

pub fn House.is_floor(self, square: Square) -> Bool {
  claim result == is_clear(self, square)

  square.x < @columns and square.y < @rows and not @furniture.any(piece => piece.area.has(square))
}

// All the squares that can be stood on, row by row.
pub fn House.floor(self) -> List<Square> {
  claim every square: Square { result.has(square) == @is_floor(square) }
  claim result.all_distinct(square => square)

  var squares = List<Square>()
  for y in 0..@rows {
    for x in 0..@columns {
      invariant every done in squares { done.y < y or (done.y == y and done.x < x) }

      square = Square { x, y }
      if @is_floor(square) { squares.push(square) }
    }
  }

  squares
}

// A step goes to any of the eight squares around, but it leaves a room only straight through a
// doorway.
pub fn House.can_step(self, from: Square, to: Square) -> Bool {
  spec reach = max((to.x - from.x).abs(), (to.y - from.y).abs())
  claim result
    == (reach == 1
      and is_clear(self, from)
      and is_clear(self, to)
      and (share_a_room(self, from, to) or share_a_doorway(self, from, to)))

  // It never slips out of a room diagonally, past a doorpost.
  claim if result and from.x != to.x and from.y != to.y { share_a_room(self, from, to) }

  from.touches(to) and @is_floor(from) and @is_floor(to) and not @has_wall_between(from, to)
}

pub fn House.has_wall_between(self, a: Square, b: Square) -> Bool {
  claim result == not (share_a_room(self, a, b) or share_a_doorway(self, a, b))

  not @rooms.any(room => room.area.has(a) and room.area.has(b))
    and not @doorways.any(door => door.from == a and door.to == b)
    and not @doorways.any(door => door.from == b and door.to == a)
}
