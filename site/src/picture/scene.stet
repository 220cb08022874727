// Paints the whole picture, from the floor up.
import browser
import ../rules/board { Board }
import ../rules/levels { Weather }
import ../rules/square { Square }
import ./brush { Pen, outline_box, xy }
import ./circles { draw_circles }
import ./creature { Creature, draw_creature, pose_at }
import ./footsteps {
  draw_footsteps, draw_pencil_marks, draw_picked_out, draw_selection, draw_shading,
}
import ./furniture { draw_furniture }
import ./geometry { center, margin, picture_bounds, side, square_bounds }
import ./glasses { Tint, draw_glass }
import ./ripples { Footfall, draw_ripples, shiver }
import ./rooms { draw_coordinates, draw_floors, draw_walls }

// All that the picture depends on. `time` is a replay's place in the walk, in beats.
pub data Scene {
  board: Board,
  beat: Int,
  weather: Weather,
  creature: Creature,
  cursor: Square?,
  picked_out: List<Square>,
  footfalls: List<Footfall>,
  time: F64?,
}

pub fn paint(canvas: HTMLCanvasElement, scene: Scene, pixels_wide: F64) {
  pen = fresh_pen(canvas, scene, pixels_wide) else return
  house = scene.board.clues.house
  draw_coordinates(pen, house, scene.weather)
  draw_floors(pen, house)
  for piece in house.furniture { draw_furniture(pen, piece) }
  if not scene.board.is_solved() { draw_circles(pen, scene.board, scene.beat) }
  draw_ripples(pen, house, scene.footfalls)
  draw_walls(pen, house)
  if scene.board.is_solved() { draw_walk(pen, scene) } else { draw_work(pen, scene) }
  for index, glass in scene.board.clues.glasses {
    draw_glass(pen, center(glass.square), Tint.all[index], shiver(glass.square, scene.footfalls))
  }

  if scene.cursor is some(square) {
    outline_box(pen, square_bounds(square).inset(3.0), "#ffffffd9", 3.0, radius: 14.0)
  }
}

fn draw_work(pen: Pen, scene: Scene) {
  board = scene.board
  if not board.is_printed(scene.beat) { draw_shading(pen, board, scene.beat) }
  for square in scene.picked_out { draw_picked_out(pen, square) }
  draw_pencil_marks(pen, board, scene.beat)
  draw_footsteps(pen, board, board.beats())
  if board.footstep(scene.beat) is some(square) { draw_selection(pen, square) }
}

// In a replay, the footsteps appear as they land.
fn draw_walk(pen: Pen, scene: Scene) {
  beats = scene.board.beats()
  landed = if scene.time is some(time) {
    (time + 1.0).floor().to_int_clamped(0, beats)
  } else {
    beats
  }

  draw_footsteps(pen, scene.board, landed)

  // The creature starts a beat early, outside the front door.
  outside = center(scene.board.clues.house.entrance) + xy(0.0, 1.6 * side)
  route = [outside] + scene.board.footsteps().map(square => center(square))
  draw_creature(pen, scene.creature, pose_at(route, (scene.time else F64(scene.beat)) + 1.0))
}

fn fresh_pen(canvas: HTMLCanvasElement, scene: Scene, pixels_wide: F64) -> Pen? {
  picture = picture_bounds(scene.board.clues.house)
  scale = pixels_wide / picture.width
  width = pixels_wide.round().to_int_clamped(1, 8192)
  height = (picture.height * scale).round().to_int_clamped(1, 8192)

  // Setting a size makes a new bitmap, even if it's the same size.
  if canvas.width != width { canvas.width = width }
  if canvas.height != height { canvas.height = height }
  pen = try canvas.get_context("2d")
  pen.reset()
  pen.scale(scale, scale)
  pen.translate(margin, margin)
  pen.line_cap = :round
  pen.line_join = :round
  pen
}
