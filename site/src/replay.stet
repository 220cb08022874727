// What moves on the plan: the ripple from a footstep that's just been numbered, and the replay of a
// solved walk.
import ./game
import ./message
import ./picture/ripples { Footfall, ripple_seconds }
import ./rules/square { Square }
import ./selection
import ./sound

const beat_seconds = 0.65

// The replay's place in the walk, in beats. Each footstep lands on a whole number.
pub var time: F64? = none

var splashed: Footfall? = none

pub live footfalls: List<Footfall> = if @time is some(time) {
  recent_footfalls(game.board.footsteps(), time)
} else if @splashed is some(footfall) {
  [footfall]
} else {
  []
}

fn recent_footfalls(walk: [Square], now: F64) -> List<Footfall> {
  List
    .filled_by(walk.size, beat => Footfall {
      square: walk[beat],
      age: (now - F64(beat)) * beat_seconds,
    })
    .filter(footfall => 0.0 <= footfall.age < ripple_seconds)
}

pub fn likes_motion() -> Bool { not Window.matches_media("(prefers-reduced-motion: reduce)") }

pub action splash(square: Square) {
  restart if running

  start = await Window.next_frame()
  loop {
    age = (await Window.next_frame() - start) / 1000.0
    if age >= ripple_seconds { break }
    @splashed = Footfall { square, age }
  }

  @splashed = none
}

// The selection follows the walk, so that the strips and the panel play along.
pub action play() {
  restart if running

  message.report(:other_action)
  last = game.board.beats() - 1
  var now = -1.0, landed = -1
  @time = now
  selection.follow(0)
  var last_frame = await Window.next_frame()
  while game.is_solved and now < F64(last) + ripple_seconds / beat_seconds {
    @time = now
    beat = now.floor().to_int_clamped(-1, last)
    if beat > landed { land(beat) }
    landed = beat

    // A hidden tab gets no frames, so a long pause counts as a short one.
    frame = await Window.next_frame()
    now += min(frame - last_frame, 250.0) / 1000.0 / beat_seconds
    last_frame = frame
  }

  @time = none
}

fn land(beat: Int) {
  selection.follow(beat)
  if game.board.footstep(beat) is some(square) { sound.footstep(square, game.clues.glasses) }
}

pub fn stop() {
  play.stop()
  @time = none
}
