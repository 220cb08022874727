// What's plainly wrong with the player's marks. Like the shading, it doesn't use the answer.
import ./board { Board, is_numbered_as }
import ./clues { fits }
import ./shading { Move, is_in_keeping, showing_pencil_marks }
import ./square { Square }

spec fn is_numbered(board: Board, beat: Int, move: Move) -> Bool {
  0 < beat < board.marks.size
    and board.marks[beat - 1] == :numbered(move.from)
    and board.marks[beat] == :numbered(move.to)
}

spec fn breaks_a_rule(board: Board, beat: Int) -> Bool {
  any move: Move {
    is_numbered(board, beat, move) and not board.clues.allows_move(beat, move.from, move.to)
  }
}

// The move on this beat, once both of its ends are numbered.
pub fn numbered_move(board: Board, beat: Int) -> Move? {
  claim every move: Move { (result == move) == is_numbered(board, beat, move) }

  Move { from: try board.footstep(beat - 1), to: try board.footstep(beat) }
}

pub fn is_faulty(board: Board, beat: Int) -> Bool {
  claim result == breaks_a_rule(board, beat)

  // A footstep is never called wrong while the marks are right.
  claim every walk: List<Square> {
    if is_in_keeping(board, walk) { not result }
  }

  numbered_move(board, beat) is some(move) and not board.clues.allows_move(beat, move.from, move.to)
}

pub fn first_fault(board: Board) -> Int? {
  claim if result is some(beat) { breaks_a_rule(board, beat) }
  claim every beat in 0..(result else board.marks.size) { not breaks_a_rule(board, beat) }

  for beat in 0..board.beats() {
    if is_faulty(board, beat) { return beat }
  }

  none
}

pub fn is_contradicted(board: Board, glass: Int, beat: Int) -> Bool {
  require 0 <= glass < board.clues.glasses.size
  claim result == any move: Move {
    is_numbered(board, beat, move)
      and not board.clues.glasses[glass].agrees(beat, move.from, move.to)
  }

  // A strip never objects to a step that isn't shown as faulty.
  claim if result { breaks_a_rule(board, beat) }

  numbered_move(board, beat) is some(move)
    and not board.clues.glasses[glass].agrees(beat, move.from, move.to)
}

// The beat is penciled, but only on squares where other numbers hide it.
pub fn is_all_hidden(board: Board, beat: Int) -> Bool {
  require 0 <= beat < board.marks.size
  claim result
    == (board.marks[beat] is :penciled(squares)
      and every square in squares { board.marks.has(:numbered(square)) })

  // It never happens while the marks are right.
  claim every walk: List<Square> {
    if is_in_keeping(board, walk) { not result }
  }

  board.marks[beat] is :penciled(_) and showing_pencil_marks(board, beat).is_empty()
}

// The player is never left with every footstep numbered, nothing red, and no ending.
pub proof fn a_full_board_is_solved_or_faulty(
  board: Board,
  answer: [Square],
  numbers: List<Square>,
) {
  require fits(board.clues, answer) and is_numbered_as(board, numbers)
  claim board.is_solved() or any beat in 0..board.marks.size { breaks_a_rule(board, beat) }
}
