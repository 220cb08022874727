// Paints the whole picture, from the floor up.
import browser
import ../rules/board { Board }
import ../rules/square { Square }
import ./brush { Pen, outline_box }
import ./circles { draw_circles }
import ./footsteps { draw_footsteps, draw_pencil_marks, draw_shading }
import ./furniture { draw_furniture }
import ./geometry { center, margin, picture_bounds, square_bounds }
import ./glasses { Tint, draw_glass }
import ./rooms { draw_coordinates, draw_floors, draw_walls }

// All that the picture depends on.
pub data Scene { board: Board, beat: Int, cursor: Square? }

pub fn paint(canvas: HTMLCanvasElement, scene: Scene, pixels_wide: F64) {
  pen = fresh_pen(canvas, scene, pixels_wide) else return
  clues = scene.board.clues
  draw_coordinates(pen, clues.house)
  draw_floors(pen, clues.house)
  for piece in clues.house.furniture { draw_furniture(pen, piece) }
  draw_circles(pen, scene.board, scene.beat)
  draw_walls(pen, clues.house)
  if not scene.board.is_printed(scene.beat) { draw_shading(pen, scene.board, scene.beat) }
  draw_pencil_marks(pen, scene.board, scene.beat)
  draw_footsteps(pen, scene.board, scene.beat)
  for index, glass in clues.glasses { draw_glass(pen, center(glass.square), Tint.all[index]) }
  if scene.cursor is some(square) {
    outline_box(pen, square_bounds(square).inset(3.0), "#ffffffd9", 3.0, radius: 14.0)
  }
}

// Giving the canvas its size also wipes it.
fn fresh_pen(canvas: HTMLCanvasElement, scene: Scene, pixels_wide: F64) -> Pen? {
  picture = picture_bounds(scene.board.clues.house)
  scale = pixels_wide / picture.width
  canvas.width = pixels_wide.round().to_int_clamped(1, 8192)
  canvas.height = (picture.height * scale).round().to_int_clamped(1, 8192)
  pen = try canvas.get_context("2d")
  pen.scale(scale, scale)
  pen.translate(margin, margin)
  pen.line_cap = :round
  pen.line_join = :round
  pen
}
