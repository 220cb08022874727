// The empty house: its floors, its walls and the names around it.
import browser
import ../rules/house { Flooring, House, Room }
import ../rules/levels { Weather }
import ../rules/square { Square, column_name }
import ./brush { Pen, disc, faded, fill_box, line, outline_box, rect, write, xy }
import ./geometry { Point, Rect, bounds, center, house_bounds, margin, side, square_bounds }

const plaster = "#cfc8b8"
const wall_width = 10.0

table floor_color(flooring: Flooring) -> Str {
  :boards     => "#43332f"
  :tiles      => "#293c4b"
  :carpet     => "#3a2c47"
  :flagstones => "#313b3d"
}

pub fn draw_floors(pen: Pen, house: House) {
  for room in house.rooms {
    fill_box(pen, bounds(room.area), floor_color(room.flooring))
    for y in room.area.first.y..=room.area.last.y {
      for x in room.area.first.x..=room.area.last.x {
        draw_square(pen, Square { x, y }, room.flooring)
      }
    }

    draw_name(pen, room)
  }
}

fn draw_square(pen: Pen, square: Square, flooring: Flooring) {
  box = square_bounds(square)
  match flooring {
    :boards => draw_boards(pen, box, square.x * 7 + square.y * 3)
    :tiles => {
      fill_box(pen, rect(box.x, box.y, 50.0, 50.0), "#ffffff07")
      fill_box(pen, rect(box.x + 50.0, box.y + 50.0, 50.0, 50.0), "#ffffff07")
    }
    :carpet => {
      middle = box.middle()
      diamond = [xy(0.0, -30.0), xy(30.0, 0.0), xy(0.0, 30.0), xy(-30.0, 0.0), xy(0.0, -30.0)]
      line(pen, diamond.map(corner => middle + corner), "#ffffff0a", 4.0)
    }
    :flagstones => fill_box(pen, box.inset(6.0), "#ffffff08", radius: 16.0)
  }

  outline_box(pen, box, "#0d101c99", 2.0)
}

// `grain` varies the shades of the planks from one square to the next.
fn draw_boards(pen: Pen, box: Rect, grain: Int) {
  for plank in 0..5 {
    lightness = F64((grain + plank * plank * 3) % 5) * 0.011
    fill_box(
      pen,
      rect(box.x, box.y + F64(plank) * 20.0, side, 19.0),
      "rgb(255 214 170 / {lightness})",
    )
  }
}

// The name lies along a line between two rows, where no footstep covers it.
fn draw_name(pen: Pen, room: Room) {
  box = bounds(room.area)
  y = box.y + (box.height / side / 2.0).floor() * side
  pen.letter_spacing = "4px"
  write(pen, room.name.upper_ascii(), xy(box.middle().x, y), 14.0, "#ffffff59")
  pen.letter_spacing = "0px"
}

pub fn draw_walls(pen: Pen, house: House) {
  pen.line_cap = :square
  for y in 0..house.rows {
    for x in 0..house.columns {
      square = Square { x, y }
      if x > 0 { draw_divide(pen, house, Square { x: x - 1, y }, square) }
      if y > 0 { draw_divide(pen, house, Square { x, y: y - 1 }, square) }
    }
  }

  draw_outer_wall(pen, house)
  pen.line_cap = :round
}

// The walls come from the rule that stops a step, so the two can't disagree.
fn draw_divide(pen: Pen, house: House, a: Square, b: Square) {
  if not house.has_wall_between(a, b) { return }
  middle = (center(a) + center(b)) / 2.0
  half = if a.y == b.y { xy(0.0, side / 2.0) } else { xy(side / 2.0, 0.0) }
  line(pen, [middle - half, middle + half], plaster, wall_width)
}

// It runs all the way around, from one post of the front door to the other.
fn draw_outer_wall(pen: Pen, house: House) {
  box = house_bounds(house).inset(-3.0)
  (right, bottom, door) = (box.x + box.width, box.y + box.height, center(house.entrance).x)
  corners = [xy(box.x, bottom), xy(box.x, box.y), xy(right, box.y), xy(right, bottom)]
  line(pen, [xy(door - 50.0, bottom)] + corners + [xy(door + 50.0, bottom)], plaster, 14.0)
  fill_box(pen, rect(door - 36.0, bottom + 2.0, 72.0, 26.0), "#6b5136", radius: 4.0)
  outline_box(pen, rect(door - 30.0, bottom + 8.0, 60.0, 14.0), "#4a3623", 2.0)
}

pub fn draw_coordinates(pen: Pen, house: House, weather: Weather) {
  edge = -margin * 0.64
  for x in 0..house.columns {
    draw_coordinate(pen, column_name(x), xy((F64(x) + 0.5) * side, edge), weather)
  }

  for y in 0..house.rows {
    draw_coordinate(pen, "{y + 1}", xy(edge, (F64(y) + 0.5) * side), weather)
  }
}

// These stand outside the walls, so in a storm each has a backing that keeps the rain off it.
fn draw_coordinate(pen: Pen, name: Str, at: Point, weather: Weather) {
  if weather == :storm { disc(pen, at, 15.0, "#0a171e") }
  write(pen, name, at, 20.0, if weather == :storm { "#b0c3cf" } else { "#8d96b5" })
}
