// The floor plan's canvas.
import browser
import ./game
import ./picture/geometry { picture_bounds }
import ./picture/scene { Scene, paint }

pub view Plan() {
  var pixels_wide = 800.0
  live scene = Scene { board: game.board }
  live picture = picture_bounds(game.clues.house)

  task repaint {
    restart on @scene, @pixels_wide

    await next_draw()
    paint(document.element("canvas#plan"), @scene, @pixels_wide)
  }

  fn follow_size(canvas: HTMLCanvasElement) {
    ResizeObserver(_ => @pixels_wide = F64(canvas.client_width) * window.device_pixel_ratio)
      .observe(canvas)
  }

  <div class="plan" style.--shape={@picture.width / @picture.height}>
    <canvas id="plan" role="img" aria-label="Floor plan" on.mount={follow_size(element)}></canvas>
  </div>
}
