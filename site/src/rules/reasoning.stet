// What it means to deduce a walk without guessing, in terms of the shading alone. Nothing here
// runs. It's the standard that deduction.stet and the hints are held to, so it calls none of their
// code.
import ./board { Board, Mark, is_numbered_as }
import ./clues { Clues }
import ./shading { is_marked, is_shaded }
import ./square { Square }

// What a player may write without guessing. Beside a marked beat, it's all the shaded squares that
// the beat's own mark allows: as a number if there's one, or in pencil if there are few enough.
pub spec fn follows(board: Board, beat: Int, mark: Mark, patience: Int) -> Bool {
  0 <= beat < board.marks.size
    and board.marks[beat] is not :numbered(_)
    and (is_marked(board, beat - 1) or is_marked(board, beat + 1))
    and (every square: Square {
      mark.allows(square) == (is_shaded(board, beat, square) and board.marks[beat].allows(square))
    })
    and match mark {
      :blank => false
      :penciled(squares) => 2 <= squares.size <= patience and squares.all_distinct(square => square)
      :numbered(_) => true
    }
}

// The boards differ by one mark, which follows from the first of them.
pub spec fn is_one_step(before: Board, after: Board, patience: Int) -> Bool {
  after.clues == before.clues and any beat, mark in after.marks {
    follows(before, beat, mark, patience)
      and every other, was in before.marks { other == beat or after.marks[other] == was }
  }
}

pub spec fn is_untouched(board: Board) -> Bool {
  every beat, print in board.clues.prints { print is not none or board.marks[beat] == :blank }
}

// What a player's board looked like after each mark.
spec data Working { boards: [Board] }

spec fn leads_to(working: Working, board: Board, patience: Int) -> Bool {
  boards = working.boards
  boards.size > 0
    and is_untouched(boards[0])
    and boards[boards.size - 1] == board
    and every step in 1..boards.size { is_one_step(boards[step - 1], boards[step], patience) }
}

// A player can get here from the bare clues, by writing only marks that follow.
pub spec fn is_deduced(board: Board, patience: Int) -> Bool {
  any working: Working { leads_to(working, board, patience) }
}

// What "deduced with no guessing" means.
pub spec fn can_be_deduced(clues: Clues, walk: [Square], patience: Int) -> Bool {
  any board: Board {
    board.clues == clues and is_deduced(board, patience) and is_numbered_as(board, walk)
  }
}

pub proof fn starts_deduced(board: Board, patience: Int) {
  require is_untouched(board)
  claim is_deduced(board, patience)

  prove leads_to(Working { boards: [board] }, board, patience)
}

pub proof fn stays_deduced(before: Board, after: Board, patience: Int) {
  require is_one_step(before, after, patience)
  claim if is_deduced(before, patience) { is_deduced(after, patience) }

  prove every working: Working {
    if leads_to(working, before, patience) { is_deduced(after, patience) }
  } by {
    prove leads_to(Working { boards: working.boards + [after] }, after, patience)
  }
}
