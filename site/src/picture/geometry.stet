// The picture's coordinates. A square is 100 units wide, and the origin is the house's top left
// corner.
import ../rules/house { Area, House }
import ../rules/square { Coordinate, Square }

pub const side = 100.0

// The room around the house, for its outer walls and for the names of the rows and columns.
pub const margin = 44.0

pub data Point { x: F64 = 0.0, y: F64 = 0.0 }
pub Point is vector

pub fn Point.length(self) -> F64 { (@x * @x + @y * @y).sqrt() }
pub fn Point.angle(self) -> F64 { @y.atan2(@x) }

// The point that's this far along the way to another, which must be a different one.
pub fn Point.toward(self, other: Point, distance: F64) -> Point {
  self + (other - self) * (distance / (other - self).length())
}

pub data Rect { x: F64, y: F64, width: F64, height: F64 }

pub fn Rect.middle(self) -> Point { Point { x: @x + @width / 2.0, y: @y + @height / 2.0 } }

pub fn Rect.inset(self, by_units: F64) -> Rect {
  Rect {
    x: @x + by_units,
    y: @y + by_units,
    width: @width - 2.0 * by_units,
    height: @height - 2.0 * by_units,
  }
}

pub fn bounds(area: Area) -> Rect {
  Rect {
    x: F64(area.first.x) * side,
    y: F64(area.first.y) * side,
    width: F64(area.last.x - area.first.x + 1) * side,
    height: F64(area.last.y - area.first.y + 1) * side,
  }
}

pub fn square_bounds(square: Square) -> Rect { bounds(Area { first: square, last: square }) }

pub fn center(square: Square) -> Point { square_bounds(square).middle() }

pub fn square_at(house: House, point: Point) -> Square? {
  x = try Coordinate.of(try (point.x / side).floor().to_int())
  y = try Coordinate.of(try (point.y / side).floor().to_int())
  if x < house.columns and y < house.rows { Square { x, y } } else { none }
}

pub fn house_bounds(house: House) -> Rect {
  Rect { x: 0.0, y: 0.0, width: F64(house.columns) * side, height: F64(house.rows) * side }
}

pub fn picture_bounds(house: House) -> Rect { house_bounds(house).inset(-margin) }
