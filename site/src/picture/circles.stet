// Each reading is shown as a circle around its glass, through the footstep before. A stronger
// footstep lands inside the circle, a fainter one outside it, and an equal one exactly on it.
import browser
import ../rules/board { Board }
import ../rules/clues { Tremble }
import ./brush { Pen, clip_to, faded, ring }
import ./geometry { Point, center, house_bounds }
import ./glasses { Tint }

pub fn draw_circles(pen: Pen, board: Board, beat: Int) {
  before = board.footstep(beat - 1) else return
  pen.save()
  clip_to(pen, house_bounds(board.clues.house))
  for index, glass in board.clues.glasses {
    reading = glass.reading(beat) else continue
    radius = (center(before) - center(glass.square)).length()
    draw_circle(pen, center(glass.square), radius, reading, Tint.all[index].color)
  }

  pen.restore()
}

// It glows on the side where the footstep has to land.
fn draw_circle(pen: Pen, at: Point, radius: F64, reading: Tremble, color: Str) {
  for width in [8.0, 16.0, 24.0, 32.0] {
    offset = match reading {
      :stronger => -width / 2.0
      :fainter => width / 2.0
      :equal => 0.0
    }

    faded(pen, 0.055, () => ring(pen, at, radius + offset, color, width))
  }

  faded(pen, 0.8, () => ring(pen, at, radius, color, if reading == :equal { 5.0 } else { 2.0 }))
}
