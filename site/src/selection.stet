// The selected beat.
import ./game
import ./message
import ./replay
import ./rules/faults { first_fault }

var wanted_beat = 1

// It's limited because a shorter puzzle may have just been opened.
pub live beat = min(@wanted_beat, game.board.beats() - 1)

// The player's choice of a beat, which also ends a replay.
pub fn select(beat: Int) {
  replay.stop()
  follow(beat)
  message.report(:selection(beat))
}

// A replay moves the selection this way, which doesn't count as the player's choice.
pub fn follow(beat: Int) { @wanted_beat = beat.clamp(0, game.board.beats() - 1) }

pub fn select_first_unnumbered() {
  select(game.board.next_unnumbered(0) else first_fault(game.board) else game.board.beats() - 1)
}
