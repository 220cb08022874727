// The square that the pointer or the arrow keys are on.
import ./address
import ./game
import ./rules/square { Square }
import ./selection

pub var square: Square? = none

task leave_with_the_house {
  restart on address.case

  @square = none
}

pub fn put(place: Square?) { @square = place }

// The first press only shows the cursor, on a footstep near the selected beat.
pub fn nudge(right: Int, down: Int) {
  house = game.clues.house
  @square = if @square is some(from) {
    Square {
      x: (from.x + right).clamp(0, house.columns - 1),
      y: (from.y + down).clamp(0, house.rows - 1),
    }
  } else {
    game.board.footstep(selection.beat - 1)
      else game.board.footstep(selection.beat + 1)
      else house.entrance
  }
}
