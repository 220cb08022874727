// Solving without guessing, by the steps that a player can take on the page: look at the shading
// next to a marked footstep, pencil in what's left, and number a square once it's the only one.
import ./board { Board, Mark }
import ./clues { Clues, fits }
import ./shading { is_in_keeping, is_marked, keeps_its_place, places, shaded }
import ./square { Square }

// A tighter mark for this beat, if its shading gives one. `patience` is the most squares that are
// worth penciling in, which is what makes one puzzle harder than another.
pub fn conclusion(board: Board, beat: Int, patience: Int) -> Mark? {
  require 0 <= beat < board.marks.size
  claim every walk: List<Square> {
    if result is some(mark) and is_in_keeping(board, walk) { mark.allows(walk[beat]) }
  }

  mark = board.marks[beat]
  if mark is :numbered(_) { return none }
  if not is_marked(board, beat - 1) and not is_marked(board, beat + 1) { return none }

  left = shaded(board, beat).filter(square => mark.allows(square))

  // The true square is shaded, and its mark allows it, so it's among those that are left.
  prove every walk: List<Square> {
    if is_in_keeping(board, walk) { left.has(walk[beat]) }
  } by {
    keeps_its_place(board, beat, walk)
  }

  if left is [only] { return :numbered(only) }
  if left.is_empty() or left.size > patience { return none }
  if mark is :penciled(_) and left.size == places(board, beat).size { return none }
  :penciled(left)
}

// Draws conclusions until there are no more.
pub fn deduce(clues: Clues, patience: Int) -> Board {
  claim result.clues == clues

  // No walk that fits the clues is ever ruled out.
  claim every walk: List<Square> {
    if fits(clues, walk) { is_in_keeping(result, walk) }
  }

  var board = Board(clues), is_moving = true
  while is_moving { is_moving = sweep(edit board, patience) }

  board
}

// Goes over the beats once, and returns whether that changed anything.
fn sweep(edit board: Board, patience: Int) -> Bool {
  claim board.clues == old board.clues
  claim every walk: List<Square> {
    if is_in_keeping(old board, walk) { is_in_keeping(board, walk) }
  }

  var has_changed = false
  for beat in 0..board.beats() {
    if conclusion(board, beat, patience) is some(mark) and board.write(beat, mark) {
      has_changed = true
    }
  }

  has_changed
}

// The walk, if deduction gets all the way to it.
pub fn solution(clues: Clues, patience: Int) -> List<Square>? {
  claim if result is some(walk) { fits(clues, walk) }
  claim every other: List<Square> {
    if result is some(walk) and fits(clues, other) { other == walk }
  }

  walk = try deduce(clues, patience).walk()
  if clues.is_solved_by(walk) { walk } else { none }
}
