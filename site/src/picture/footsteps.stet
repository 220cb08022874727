// What's marked on the floor: the shading, and the footsteps with the trail between them.
import browser
import math { pi }
import ../rules/board { Board }
import ../rules/crowding { shown_marks }
import ../rules/faults { is_faulty, numbered_move }
import ../rules/shading { Move, moves, shaded }
import ../rules/square { Square }
import ./brush { Pen, disc, fill_box, line, outline_box, oval, placed, ring, write, xy }
import ./geometry { Point, center, square_bounds }

const gold = "#ffd479"
const chalk = "#efe9da"
const mud = "#b07d4c"
const alarm = "#ff6b5e"
const spotlight = "#5ff2ff"
const ink = "#1a1620"

pub fn draw_shading(pen: Pen, board: Board, beat: Int) {
  for square in shaded(board, beat) {
    box = square_bounds(square).inset(7.0)
    fill_box(pen, box, "#ffc94d66", radius: 12.0)
    outline_box(pen, box, gold, 2.5, radius: 12.0)
  }

  for move in moves(board, beat) { draw_arrow(pen, move) }
}

// The frame fits between the walls and the pencil marks.
pub fn draw_picked_out(pen: Pen, square: Square) {
  outline_box(pen, square_bounds(square).inset(8.0), spotlight, 7.0, radius: 12.0)
}

fn draw_arrow(pen: Pen, move: Move) {
  (from, to) = (center(move.from), center(move.to))
  reach = (to - from).length() / 2.0 - 30.0
  placed(pen, (from + to) / 2.0, (to - from).angle(), () => {
    line(pen, [xy(-reach, 0.0), xy(reach, 0.0)], "#fff1c9", 4.0)
    line(pen, [xy(reach - 10.0, -8.0), xy(reach, 0.0), xy(reach - 10.0, 8.0)], "#fff1c9", 4.0)
  })
}

// A square's pencil marks stand in rows around its center, and a count of any others comes last.
pub fn draw_pencil_marks(pen: Pen, board: Board, selected: Int) {
  for square in board.clues.house.floor() {
    shown = shown_marks(board, square, selected)
    places = shown.beats.size + Int(shown.left_out > 0)
    across = if places <= 4 { 2 } else { 3 }
    pitch = 76.0 / F64(across)
    (columns, rows) = (min(places, across), places.ceil_div(across))
    for index in 0..places {
      place =
        xy(F64(index % across) - F64(columns - 1) / 2.0, F64(index / across) - F64(rows - 1) / 2.0)
      at = center(square) + place * pitch
      beat = shown.beats.get(index) else {
        // A count can be wider than a mark, so it stands a little to the right.
        write(pen, "+{shown.left_out}", at + xy(3.0, 0.0), pitch * 0.58, chalk, style: "600")
        break
      }

      disc(pen, at, pitch * 0.48, if beat == selected { "#fff1c9" } else { "#10142699" })
      write(
        pen,
        "{beat + 1}",
        at,
        pitch * 0.58,
        if beat == selected { ink } else { "#dfe4f7" },
        style: "italic 600",
      )
    }
  }
}

// Draws those of the first `beats` footsteps that have numbers.
pub fn draw_footsteps(pen: Pen, board: Board, beats: Int) {
  for beat in 0..beats {
    if numbered_move(board, beat) is some(move) { draw_trail(pen, move, is_faulty(board, beat)) }
  }

  for beat in 0..beats {
    square = board.footstep(beat) else continue
    draw_paw(pen, center(square), heading(board, beat), paw_color(board, beat))
    write(pen, "{beat + 1}", center(square), 27.0, ink)
  }
}

pub fn draw_selection(pen: Pen, square: Square) { ring(pen, center(square), 45.0, gold, 4.0) }

fn draw_trail(pen: Pen, move: Move, is_wrong: Bool) {
  pen.set_line_dash(if is_wrong { [2.0, 13.0] } else { [] })
  line(pen, [center(move.from), center(move.to)], if is_wrong { alarm } else { "#efe9da66" }, 7.0)
  pen.set_line_dash([])
}

fn paw_color(board: Board, beat: Int) -> Str {
  if board.is_printed(beat) { return mud }
  if is_faulty(board, beat) or is_faulty(board, beat + 1) { alarm } else { chalk }
}

// A paw points the way that it came. One that stands alone points up, so it gives nothing away.
fn heading(board: Board, beat: Int) -> F64 {
  move = numbered_move(board, beat) else return -pi / 2.0
  (center(move.to) - center(move.from)).angle()
}

fn draw_paw(pen: Pen, at: Point, turn: F64, color: Str) {
  placed(pen, at, turn, () => {
    oval(pen, xy(-1.0, 0.0), 23.0, 25.0, color)
    for toe in [-0.93, -0.32, 0.32, 0.93] {
      oval(pen, xy(toe.cos(), toe.sin()) * 32.0, 8.5, 7.0, color, turn: toe)
    }
  })
}
