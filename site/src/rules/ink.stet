// Ink numbers the beats that are down to one pencil mark. It trusts the marks, right or wrong.
import ./board { Board, is_penciled }
import ./shading { is_in_keeping, showing_pencil_marks }
import ./square { Square }

spec fn is_showing(board: Board, beat: Int, square: Square) -> Bool {
  is_penciled(board.marks[beat], square) and not board.marks.has(:numbered(square))
}

spec fn is_lone(board: Board, beat: Int, square: Square) -> Bool {
  is_showing(board, beat, square)
    and every other: Square { other == square or not is_showing(board, beat, other) }
}

// A square has room for one number, so of the beats that are down to it, the earliest gets it.
spec fn gets_ink(board: Board, beat: Int, square: Square) -> Bool {
  is_lone(board, beat, square) and every earlier in 0..beat { not is_lone(board, earlier, square) }
}

fn lone_mark(board: Board, beat: Int) -> Square? {
  require 0 <= beat < board.marks.size
  claim every square: Square { (result == square) == is_lone(board, beat, square) }

  if showing_pencil_marks(board, beat) is [only] { only } else { none }
}

// The board after one press.
pub fn inked(board: Board) -> Board {
  claim result.clues == board.clues
  claim never panics
  claim every beat in 0..board.marks.size {
    every square: Square {
      if gets_ink(board, beat, square) { result.marks[beat] == :numbered(square) }
    }
  }

  // All other beats keep their marks.
  claim every beat, before in board.marks {
    result.marks[beat] == before or any square: Square { gets_ink(board, beat, square) }
  }

  // The button is disabled when a press would change nothing.
  claim (result.marks == board.marks) == every beat in 0..board.marks.size {
    every square: Square { not is_lone(board, beat, square) }
  }

  // It only ever numbers a beat on a square that the player had penciled for it.
  claim every beat, before in board.marks {
    result.marks[beat] == before
      or (result.marks[beat] is :numbered(square) and is_penciled(before, square))
  }

  // While the player's marks are right, it never makes one wrong.
  claim every walk: List<Square> {
    if is_in_keeping(board, walk) { is_in_keeping(result, walk) }
  }

  var after = copy board
  for beat in 0..board.beats() {
    invariant every done in 0..beat {
      every square: Square {
        if gets_ink(board, done, square) { after.marks[done] == :numbered(square) }
      }
    }

    invariant every other, before in board.marks {
      after.marks[other] == before
        or (other < beat
          and after.marks[other] is :numbered(square)
          and gets_ink(board, other, square))
    }

    // The write is refused if an earlier beat has just taken the square.
    if lone_mark(board, beat) is some(square) { after.write(beat, :numbered(square)) }
  }

  after
}
