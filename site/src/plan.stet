// The floor plan's canvas.
import browser
import ./game
import ./picture/geometry { Point, margin, picture_bounds, square_at }
import ./picture/scene { Scene, paint }
import ./rules/square { Square }

pub view Plan() {
  var pixels_wide = 800.0
  live scene = Scene { board: game.board, beat: game.beat }
  live picture = picture_bounds(game.clues.house)

  task repaint {
    restart on @scene, @pixels_wide

    await next_draw()
    paint(document.element("canvas#plan"), @scene, @pixels_wide)
  }

  fn follow_size(canvas: HTMLCanvasElement) {
    ResizeObserver(_ => @pixels_wide = F64(canvas.client_width) * window.device_pixel_ratio)
      .observe(canvas)
  }

  // The event is in the screen's pixels, and the picture may be drawn at any size.
  fn square_under(event: PointerEvent) -> Square? {
    point = Point { x: event.x, y: event.y } * (@picture.width / event.width)
    square_at(game.clues.house, point - Point { x: margin, y: margin })
  }

  <div class="plan" style.--shape={@picture.width / @picture.height}>
    <canvas
      id="plan"
      role="img"
      aria-label="Floor plan"
      on.click={if square_under(event) is some(square) { game.choose(square) }}
      on.mount={follow_size(element)}
    ></canvas>
  </div>
}
