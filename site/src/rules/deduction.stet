// Solving without guessing, by the steps that a player can take on the page: look at the shading
// next to a marked footstep, pencil in what's left, and number a square once it's the only one.
// On a stormy night, the ideas take over wherever that gets stuck.
import ./board { Board, Mark, accepts, is_numbered_as }
import ./clues { Clues, fits }
import ./ideas { first_idea, has_no_idea, rubbed_out }
import ./reasoning {
  Method, is_at_a_loss, can_be_deduced, doubt, follows, is_deduced, is_exhausted, is_left,
  is_pinned, is_stuck, is_stuck_only_at_the_end, starts_deduced, stays_deduced,
}
import ./shading { is_in_keeping, is_marked, may_stand, places, shaded_and_allowed }
import ./square { Square }

// A tighter mark for this beat, if its shading gives one. `patience` is the most squares that are
// worth penciling in, which is what makes one puzzle harder than another.
pub fn conclusion(board: Board, beat: Int, patience: Int) -> Mark? {
  require 0 <= beat < board.marks.size
  claim if result is some(mark) {
    follows(board, beat, mark, patience) and accepts(board, beat, mark)
  }

  claim if result is some(mark) { doubt(mark, patience) < doubt(board.marks[beat], patience) }
  claim if result is some(:penciled(left)) and board.marks[beat] is :penciled(_) {
    any square: Square { may_stand(board, beat, square) and not left.has(square) }
  }

  claim if result is none { is_exhausted(board, beat, patience) }
  claim every walk: List<Square> {
    if result is some(mark) and is_in_keeping(board, walk) { mark.allows(walk[beat]) }
  }

  mark = board.marks[beat]
  if mark is :numbered(_) { return none }
  if not is_marked(board, beat - 1) and not is_marked(board, beat + 1) { return none }

  left = shaded_and_allowed(board, beat)

  // The true square is shaded, and its mark allows it, so it's among those that are left.
  prove every walk: List<Square> {
    if is_in_keeping(board, walk) { left.has(walk[beat]) }
  }

  // No square is left twice, so a mark that holds them all is at least as long as the list.
  prove left.all_distinct(square => square)
  prove every square: Square { left.has(square) == is_left(board, beat, square) }
  prove every other: Mark {
    if is_pinned(board, beat, other, patience) {
      if other is :penciled(squares) { 0 < left.size <= squares.size } else { left.size == 1 }
    }
  } by {
    if other is :penciled(squares) { pigeonhole(left, square => square, squares) }
    if other is :numbered(only) { pigeonhole(left, square => square, [only]) }
  }

  if left is [only] { return :numbered(only) }
  if left.is_empty() or left.size > patience { return none }
  if mark is :penciled(_) {
    room = places(board, beat)
    proof pigeonhole(left, square => square, room)
    if left.size == room.size { return none }

    // If no square were ruled out, `room` could be no longer than `left`.
    proof if (every square in room { left.has(square) }) {
      pigeonhole(room, square => square, left)
    }
  }

  :penciled(left)
}

spec fn total_doubt(board: Board, patience: Int) -> Int {
  claim result >= 0

  board.marks.sum(mark => doubt(mark, patience))
}

// Draws conclusions until there are no more.
pub fn deduce(clues: Clues, method: Method) -> Board {
  claim terminates
  claim result.clues == clues and is_deduced(result, method) and is_stuck(result, method.patience)

  // No walk that fits the clues is ever ruled out.
  claim every walk: List<Square> {
    if fits(clues, walk) { is_in_keeping(result, walk) and is_at_a_loss(result, method) }
  }

  var board = Board(clues), is_moving = true, is_backward = false
  proof starts_deduced(board, method)
  while is_moving {
    decreases total_doubt(board, method.patience) + Int(is_moving)

    is_moving = sweep(edit board, method, is_backward) or use_an_idea(edit board, method)
    is_backward = not is_backward
  }

  board
}

// Goes over the beats once, and returns whether that changed anything. What's learned spreads
// quickly in the direction of the sweep, and by only one beat against it.
fn sweep(edit board: Board, method: Method, is_backward: Bool) -> Bool {
  claim board.clues == old board.clues
  claim result or is_stuck(board, method.patience)
  claim total_doubt(board, method.patience) + Int(result) <= total_doubt(old board, method.patience)
  claim if is_deduced(old board, method) { is_deduced(board, method) }
  claim every walk: List<Square> {
    if is_in_keeping(old board, walk) { is_in_keeping(board, walk) }
  }

  var has_changed = false
  beats = board.beats()
  for count in 0..beats {
    invariant has_changed or every done in 0..beats {
      is_exhausted(board, done, method.patience)
        or if is_backward { done < beats - count } else { done >= count }
    }

    beat = if is_backward { beats - 1 - count } else { count }
    spec before = board
    if conclusion(board, beat, method.patience) is some(mark) and board.write(beat, mark) {
      prove identical(board.marks, before.marks.with_item_at(beat, mark))
      proof stays_deduced(before, board, method)
      has_changed = true
    }
  }

  has_changed
}

// Rubs out what the first idea rules out, and returns whether that changed anything.
fn use_an_idea(edit board: Board, method: Method) -> Bool {
  claim board.clues == old board.clues
  claim result or identical(board, old board)
  claim total_doubt(board, method.patience) + Int(result) <= total_doubt(old board, method.patience)
  claim if is_deduced(old board, method) { is_deduced(board, method) }
  claim every walk: List<Square> {
    if is_in_keeping(old board, walk) {
      is_in_keeping(board, walk) and (result or not method.has_ideas or has_no_idea(board))
    }
  }

  if not method.has_ideas { return false }
  (beat, idea) = first_idea(board) else return false
  mark = rubbed_out(board, beat, idea) else return false
  spec before = board
  board.write(beat, mark)
  proof stays_deduced(before, board, method)
  true
}

// The walk, if deduction gets all the way to it.
pub fn solution(clues: Clues, method: Method) -> List<Square>? {
  claim if result is some(walk) { fits(clues, walk) and can_be_deduced(clues, walk, method) }
  claim every other: List<Square> {
    if result is some(walk) and fits(clues, other) { other == walk }
  }

  // It gets there whenever a player could.
  claim every walk: List<Square> {
    if fits(clues, walk) and can_be_deduced(clues, walk, method) { result == walk }
  }

  board = deduce(clues, method)
  prove every walk: List<Square> {
    if fits(clues, walk) and can_be_deduced(clues, walk, method) { is_numbered_as(board, walk) }
  } by {
    is_stuck_only_at_the_end(board, walk, method)
  }

  walk = try board.walk()
  if clues.is_solved_by(walk) { walk } else { none }
}

// No list is longer than this, so it's no limit at all.
const endless_patience = 1 << 56

// Whether the shading alone gets stuck, however much is penciled.
pub fn needs_an_idea(clues: Clues) -> Bool {
  claim every walk: List<Square> {
    every patience: Int {
      if result and fits(clues, walk) { not can_be_deduced(clues, walk, Method { patience }) }
    }
  }

  board = deduce(clues, Method { patience: endless_patience })
  prove every walk: List<Square> {
    every patience: Int {
      if fits(clues, walk) and can_be_deduced(clues, walk, Method { patience }) {
        is_numbered_as(board, walk)
      }
    }
  } by {
    is_stuck_only_at_the_end(board, walk, Method { patience })
  }

  board.walk() is none
}
