// The floor plan's canvas.
import browser
import ./address
import ./cursor
import ./game
import ./marking
import ./message
import ./picture/geometry { Point, margin, picture_bounds, square_at }
import ./picture/scene { Scene, paint }
import ./replay
import ./rules/square { Square }
import ./selection
import ./words { describe }

pub view Plan() {
  var width = 800.0
  live scene = Scene {
    board: game.board,
    beat: selection.beat,
    weather: address.case.weather,
    creature: game.creature,
    cursor: cursor.square,
    picked_out: message.showing?.squares else [],
    footfalls: replay.footfalls,
    time: replay.time,
  }

  live picture = picture_bounds(game.clues.house)

  task repaint {
    restart on @scene, @width

    await next_draw()
    paint(document.element("canvas#plan"), @scene, @width * window.device_pixel_ratio)
  }

  fn follow_size(canvas: HTMLCanvasElement) {
    ResizeObserver(_ => @width = F64(canvas.client_width)).observe(canvas)
  }

  // The event is in the screen's pixels, and the picture may be drawn at any size.
  fn square_under(event: PointerEvent) -> Square? {
    point = Point { x: event.x, y: event.y } * (@picture.width / event.width)
    square_at(game.clues.house, point - Point { x: margin, y: margin })
  }

  fn press(event: PointerEvent, in_pencil: Bool) {
    if square_under(event) is some(square) { marking.choose(square, in_pencil) }
  }

  fn press_key(event: KeyEvent) {
    if event.ctrl or event.meta or event.alt { return }
    match event.key {
      "ArrowLeft" => cursor.nudge(-1, 0)
      "ArrowRight" => cursor.nudge(1, 0)
      "ArrowUp" => cursor.nudge(0, -1)
      "ArrowDown" => cursor.nudge(0, 1)
      "Enter" | " " => if cursor.square is some(square) and not event.repeat {
        marking.choose(square, marking.has_pencil or event.shift)
      }
      else => return
    }

    event.prevent_default()
  }

  <div
    class="plan"
    style.--shape={@picture.width / @picture.height}
    role="application"
    tabindex="0"
    aria-label="Floor plan. The arrow keys move, and Enter marks a square."
    on.keydown={press_key(event)}
    on.blur={cursor.put(none)}
  >
    <canvas
      id="plan"
      role="presentation"
      on.mount={follow_size(element)}
      on.click={press(event, marking.has_pencil or event.shift)}
      on.contextmenu.prevent={press(event, true)}
      on.pointermove={if not event.touch { cursor.put(square_under(event)) }}
      on.pointerleave={cursor.put(none)}
    ></canvas>
    <p class="sr-only" aria-live="polite">
      if cursor.square is some(square) { {describe(game.board, selection.beat, square)} }
    </p>
  </div>
}
