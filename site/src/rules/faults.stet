// What's visibly wrong with the player's numbers. Like the shading, it doesn't use the answer.
import ./board { Board }
import ./shading { Move, is_in_keeping }
import ./square { Square }

// The move on this beat, once both of its ends are numbered.
pub fn numbered_move(board: Board, beat: Int) -> Move? {
  Move { from: try board.footstep(beat - 1), to: try board.footstep(beat) }
}

pub fn is_faulty(board: Board, beat: Int) -> Bool {
  // A footstep is never called wrong while the marks are right.
  claim every walk: List<Square> {
    if is_in_keeping(board, walk) { not result }
  }

  numbered_move(board, beat) is some(move) and not board.clues.allows_move(beat, move.from, move.to)
}

pub fn first_fault(board: Board) -> Int? {
  for beat in 0..board.beats() {
    if is_faulty(board, beat) { return beat }
  }

  none
}

pub fn is_contradicted(board: Board, glass: Int, beat: Int) -> Bool {
  numbered_move(board, beat) is some(move)
    and not board.clues.glasses[glass].agrees(beat, move.from, move.to)
}
