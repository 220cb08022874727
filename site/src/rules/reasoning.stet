// What it means to deduce a walk without guessing, in terms of the shading and the ideas' rules.
// Nothing here runs. It's the standard that deduction.stet and the hints are held to, so it calls
// none of their code.
import ./board { Board, Mark, is_numbered_as, is_penciled }
import ./clues { Clues }
import ./ideas {
  Idea, Pair, applies, has_no_idea, is_confined, is_pair, is_rubbed_out, is_turn, rules_out,
  spares_the_true_square,
}
import ./shading { is_in_keeping, is_marked, is_shaded, keeps_its_place, may_stand }
import ./square { Square }

// What a player may use. `patience` is the most squares that are worth penciling in for a beat.
pub data Method { patience: Int, has_ideas: Bool = false }

// The square is shaded, and the beat's own mark allows it.
pub spec fn is_left(board: Board, beat: Int, square: Square) -> Bool {
  is_shaded(board, beat, square) and board.marks[beat].allows(square)
}

// What a player may write without guessing. Beside a marked beat, it's all the squares that are
// left: as a number if there's one, or in pencil if there are few enough.
pub spec fn follows(board: Board, beat: Int, mark: Mark, patience: Int) -> Bool {
  0 <= beat < board.marks.size
    and board.marks[beat] is not :numbered(_)
    and (is_marked(board, beat - 1) or is_marked(board, beat + 1))
    and (every square: Square { mark.allows(square) == is_left(board, beat, square) })
    and match mark {
      :blank => false
      :penciled(squares) => 2 <= squares.size <= patience and squares.all_distinct(square => square)
      :numbered(_) => true
    }
}

// The mark follows from the shading, or from an idea if the method has those.
pub spec fn is_justified(board: Board, beat: Int, mark: Mark, method: Method) -> Bool {
  follows(board, beat, mark, method.patience)
    or (method.has_ideas and any idea: Idea { is_rubbed_out(board, beat, idea, mark) })
}

// The boards differ by one mark, which follows from the first of them.
pub spec fn is_one_step(before: Board, after: Board, method: Method) -> Bool {
  after.clues == before.clues and any beat, mark in after.marks {
    is_justified(before, beat, mark, method)
      and every other, was in before.marks { other == beat or after.marks[other] == was }
  }
}

pub spec fn is_untouched(board: Board) -> Bool {
  every beat, print in board.clues.prints { print is not none or board.marks[beat] == :blank }
}

// What a player's board looked like after each mark.
spec data Working { boards: [Board] }

spec fn leads_to(working: Working, board: Board, method: Method) -> Bool {
  boards = working.boards
  boards.size > 0
    and is_untouched(boards[0])
    and boards[boards.size - 1] == board
    and every step in 1..boards.size { is_one_step(boards[step - 1], boards[step], method) }
}

// A player can get here from the bare clues, by writing only marks that follow.
pub spec fn is_deduced(board: Board, method: Method) -> Bool {
  any working: Working { leads_to(working, board, method) }
}

// What "deduced with no guessing" means.
pub spec fn can_be_deduced(clues: Clues, walk: [Square], method: Method) -> Bool {
  any board: Board {
    board.clues == clues and is_deduced(board, method) and is_numbered_as(board, walk)
  }
}

pub proof fn starts_deduced(board: Board, method: Method) {
  require is_untouched(board)
  claim is_deduced(board, method)

  prove leads_to(Working { boards: [board] }, board, method)
}

pub proof fn stays_deduced(before: Board, after: Board, method: Method) {
  require is_one_step(before, after, method)
  claim if is_deduced(before, method) { is_deduced(after, method) }

  prove every working: Working {
    if leads_to(working, before, method) { is_deduced(after, method) }
  } by {
    prove leads_to(Working { boards: working.boards + [after] }, after, method)
  }
}

// The shading beside a marked beat leaves this footstep somewhere to be, and only on squares of
// this mark, which is small enough to write.
pub spec fn is_pinned(board: Board, beat: Int, mark: Mark, patience: Int) -> Bool {
  board.marks[beat] is not :numbered(_)
    and (is_marked(board, beat - 1) or is_marked(board, beat + 1))
    and (any square: Square { is_left(board, beat, square) })
    and (every square: Square {
      if is_left(board, beat, square) { mark.allows(square) }
    })
    and match mark {
      :blank => false
      :penciled(squares) => squares.size <= patience
      :numbered(_) => true
    }
}

// The beat is penciled on more than one square, and they're all shaded.
pub spec fn is_undecided(board: Board, beat: Int) -> Bool {
  board.marks[beat] is :penciled(_) and every square: Square {
    if may_stand(board, beat, square) {
      is_shaded(board, beat, square)
        and any other: Square { other != square and may_stand(board, beat, other) }
    }
  }
}

// Whatever the shading says of this beat, its pencil marks say already.
pub spec fn is_exhausted(board: Board, beat: Int, patience: Int) -> Bool {
  every mark: Mark {
    if is_pinned(board, beat, mark, patience) { is_undecided(board, beat) }
  }
}

pub spec fn is_stuck(board: Board, patience: Int) -> Bool {
  every beat in 0..board.marks.size { is_exhausted(board, beat, patience) }
}

// The method has nothing left to say.
pub spec fn is_at_a_loss(board: Board, method: Method) -> Bool {
  is_stuck(board, method.patience) and (not method.has_ideas or has_no_idea(board))
}

// A player whose marks are right is never stuck before the end, whatever order they worked in.
pub proof fn is_stuck_only_at_the_end(board: Board, walk: [Square], method: Method) {
  require is_in_keeping(board, walk) and is_at_a_loss(board, method)
  claim if can_be_deduced(board.clues, walk, method) { is_numbered_as(board, walk) }

  prove every end: Board {
    every working: Working {
      if end.clues == board.clues and leads_to(working, end, method) { knows_as_much(board, end) }
    }
  } by {
    keeps_up_with(board, working, working.boards.size - 1, walk, method)
  }
}

// The board says all that this mark does about the beat, and has had all it can from the shading.
spec fn knows(board: Board, beat: Int, mark: Mark) -> Bool {
  (mark is not :numbered(_) or board.marks[beat] == mark)
    and (mark == :blank or board.marks[beat] is :numbered(_) or is_undecided(board, beat))
    and every square: Square {
      if may_stand(board, beat, square) { mark.allows(square) }
    }
}

spec fn knows_as_much(board: Board, other: Board) -> Bool {
  board.clues == other.clues and every beat, mark in other.marks { knows(board, beat, mark) }
}

// A board that's stuck knows as much as each board along any deduction.
proof fn keeps_up_with(board: Board, working: Working, step: Int, walk: [Square], method: Method) {
  require is_in_keeping(board, walk) and is_at_a_loss(board, method)
  require 0 <= step < working.boards.size and working.boards[step].clues == board.clues
  require leads_to(working, working.boards[working.boards.size - 1], method)
  claim knows_as_much(board, working.boards[step])

  if step > 0 {
    (before, after) = (working.boards[step - 1], working.boards[step])
    keeps_up_with(board, working, step - 1, walk, method)
    prove every beat, mark in after.marks {
      if follows(before, beat, mark, method.patience) { knows(board, beat, mark) }
    } by {
      knows_what_follows(board, before, beat, mark, walk, method.patience)
    }

    prove every beat, mark in after.marks {
      every idea: Idea {
        if method.has_ideas and is_rubbed_out(before, beat, idea, mark) { knows(board, beat, mark) }
      }
    } by {
      prove every square: Square {
        if rules_out(before, beat, idea, square) { not may_stand(board, beat, square) }
      } by {
        knows_what_is_ruled_out(board, before, beat, idea, square, walk)
      }
    }
  }
}

proof fn knows_what_follows(
  board: Board,
  other: Board,
  beat: Int,
  mark: Mark,
  walk: [Square],
  patience: Int,
) {
  require is_in_keeping(board, walk) and is_stuck(board, patience)
  require knows_as_much(board, other) and follows(other, beat, mark, patience)
  claim knows(board, beat, mark)

  // Knowing more only ever shades less.
  prove every square: Square {
    if is_left(board, beat, square) { is_left(other, beat, square) }
  }

  // The true square is still left, so the mark pins the beat, and a stuck board has that already.
  keeps_its_place(board, beat, walk)
}

// A board that has run out of ideas has lost every mark that an idea takes from one that knows
// less.
proof fn knows_what_is_ruled_out(
  board: Board,
  other: Board,
  beat: Int,
  idea: Idea,
  square: Square,
  walk: [Square],
) {
  require is_in_keeping(board, walk) and has_no_idea(board)
  require knows_as_much(board, other) and rules_out(other, beat, idea, square)
  claim not may_stand(board, beat, square)

  // The true square is never ruled out, so a number isn't.
  prove is_in_keeping(other, walk)

  spares_the_true_square(other, beat, idea, walk)
  match idea {
    :pair(pair) => keeps_a_pair(board, other, pair, walk)
    :turn(_, back) => keeps_a_turn(board, other, beat, square, back)
  }
}

// With more known, a pair is still a pair, or else both of its squares have their numbers.
proof fn keeps_a_pair(board: Board, other: Board, pair: Pair, walk: [Square]) {
  require is_in_keeping(board, walk) and knows_as_much(board, other) and is_pair(other, pair)

  spec numbers = (board.marks[pair.earlier], board.marks[pair.later])
  claim is_pair(board, pair)
    or numbers == (:numbered(pair.one), :numbered(pair.other))
    or numbers == (:numbered(pair.other), :numbered(pair.one))

  keeps_its_place(board, pair.earlier, walk)
  keeps_its_place(board, pair.later, walk)
  stays_confined(board, other, pair.earlier, pair.one, pair.other, walk)
  stays_confined(board, other, pair.later, pair.one, pair.other, walk)
}

proof fn stays_confined(
  board: Board,
  other: Board,
  beat: Int,
  a: Square,
  b: Square,
  walk: [Square],
) {
  require is_in_keeping(board, walk)
    and knows_as_much(board, other)
    and is_confined(other, beat, a, b)
  claim is_confined(board, beat, a, b)
    or board.marks[beat] == :numbered(a)
    or board.marks[beat] == :numbered(b)

  prove every square: Square {
    if may_stand(board, beat, square) { may_stand(other, beat, square) }
  }
}

// With more known, a turn is still a turn, or else its square isn't shaded.
proof fn keeps_a_turn(board: Board, other: Board, beat: Int, square: Square, back: Square) {
  require knows_as_much(board, other) and is_turn(other, beat, square, back)
  claim is_turn(board, beat, square, back) or not is_shaded(board, beat, square)
}

// How much a mark leaves open. Each conclusion lowers it, so deduction can't go round in circles.
pub spec fn doubt(mark: Mark, patience: Int) -> Int {
  claim result >= 0

  match mark {
    :blank => max(patience, 0) + 1
    :penciled(squares) => squares.size
    :numbered(_) => 0
  }
}
