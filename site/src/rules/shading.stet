// Which squares are shaded for a beat. All that these functions are given is a board, so the
// shading can reflect only the clues and the player's marks.
import ./board { Board, Mark, accepts, is_tidy }
import ./clues { fits }
import ./square { Square }

// Whether the marks leave room for this beat's footstep on this square.
pub spec fn may_stand(board: Board, beat: Int, square: Square) -> Bool {
  board.marks[beat].allows(square) and board.is_free(beat, square)
}

// A move that agrees with every glass comes here from where the footstep before may have been.
spec fn can_arrive(board: Board, beat: Int, square: Square) -> Bool {
  beat == 0 or any from: Square {
    may_stand(board, beat - 1, from) and board.clues.allows_move(beat, from, square)
  }
}

// If the next footstep is marked, such a move also leads on to it.
spec fn can_leave(board: Board, beat: Int, square: Square) -> Bool {
  beat + 1 == board.marks.size or board.marks[beat + 1] == :blank or any to: Square {
    may_stand(board, beat + 1, to) and board.clues.allows_move(beat + 1, square, to)
  }
}

// The rule for shading, all in one place.
pub spec fn is_shaded(board: Board, beat: Int, square: Square) -> Bool {
  board.is_free(beat, square) and can_arrive(board, beat, square) and can_leave(board, beat, square)
}

// None of the player's marks rules out this walk.
pub spec fn is_in_keeping(board: Board, walk: [Square]) -> Bool {
  fits(board.clues, walk) and every beat, mark in board.marks { mark.allows(walk[beat]) }
}

pub fn places(board: Board, beat: Int) -> List<Square> {
  require 0 <= beat < board.marks.size
  claim never panics
  claim every square: Square { result.has(square) == may_stand(board, beat, square) }
  claim if board.marks[beat] is :penciled(squares) { result.size <= squares.size }
  claim result.all_distinct(square => square)

  marked = match board.marks[beat] {
    :blank => board.clues.house.floor()
    :penciled(squares) => squares
    :numbered(square) => [square]
  }

  marked.filter(square => board.is_free(beat, square))
}

// The squares of this beat's pencil marks that no number hides.
pub fn showing_pencil_marks(board: Board, beat: Int) -> List<Square> {
  require 0 <= beat < board.marks.size
  claim never panics
  claim result.all_distinct(square => square)
  claim every square: Square {
    result.has(square) == (board.marks[beat] is :penciled(_) and may_stand(board, beat, square))
  }

  if board.marks[beat] is :penciled(_) { places(board, beat) } else { [] }
}

pub fn shaded(board: Board, beat: Int) -> List<Square> {
  require 0 <= beat < board.marks.size
  claim never panics
  claim every square: Square { result.has(square) == is_shaded(board, beat, square) }

  // So "Pencil shaded" is never refused, and the count of shaded squares is true.
  claim result.all_distinct(square => square)
  claim result.is_empty() or is_tidy(board.clues.house, :penciled(result))

  free = board.clues.house.floor().filter(square => board.is_free(beat, square))
  with_way_in(board, beat, with_way_on(board, beat, free))
}

// The shaded squares that the beat's own mark allows, row by row, for a beat beside a marked one.
// Making up a night asks this thousands of times, so it doesn't go over the whole floor.
pub fn shaded_and_allowed(board: Board, beat: Int) -> List<Square> {
  require 0 <= beat < board.marks.size
  require is_marked(board, beat - 1) or is_marked(board, beat + 1)
  claim never panics
  claim every square: Square {
    result.has(square) == (is_shaded(board, beat, square) and board.marks[beat].allows(square))
  }

  claim result.all_distinct(square => square)

  allowed = match board.marks[beat] {
    :blank => around(places(board, if is_marked(board, beat - 1) { beat - 1 } else { beat + 1 }))
    :penciled(squares) => squares
    :numbered(square) => [square]
  }

  with_way_in(board, beat, with_way_on(board, beat, allowed))
    .filter(square => board.is_free(beat, square))
    .sorted_by(square => (square.y, square.x))
}

fn around(squares: [Square]) -> List<Square> {
  claim never panics
  claim every near: Square {
    result.has(near) == any square in squares { square.touches(near) }
  }

  claim result.all_distinct(square => square)

  var found = List<Square>()
  for square in squares {
    spec before = found
    neighbors = square.neighbors()
    for count, near in neighbors {
      invariant every other: Square {
        found.has(other) == (before.has(other) or neighbors[..count].has(other))
      }

      found.push_unique(near)
    }
  }

  found
}

fn with_way_in(board: Board, beat: Int, squares: [Square]) -> List<Square> {
  require 0 <= beat < board.marks.size
  claim never panics
  claim every square: Square {
    result.has(square) == (squares.has(square) and can_arrive(board, beat, square))
  }

  claim if squares.all_distinct(square => square) { result.all_distinct(square => square) }

  if beat == 0 { return squares }
  if not is_marked(board, beat - 1) {
    return squares.filter(square => square.neighbors().any(from => {
      board.clues.allows_move(beat, from, square) and board.is_free(beat - 1, from)
    }))
  }

  before = places(board, beat - 1)
  squares.filter(square => before.any(from => board.clues.allows_move(beat, from, square)))
}

fn with_way_on(board: Board, beat: Int, squares: [Square]) -> List<Square> {
  require 0 <= beat < board.marks.size
  claim never panics
  claim every square: Square {
    result.has(square) == (squares.has(square) and can_leave(board, beat, square))
  }

  claim if squares.all_distinct(square => square) { result.all_distinct(square => square) }

  next = beat + 1
  if not is_marked(board, next) { return squares }
  after = places(board, next)
  squares.filter(square => after.any(to => board.clues.allows_move(next, square, to)))
}

pub fn is_marked(board: Board, beat: Int) -> Bool {
  claim result == any place, mark in board.marks { place == beat and mark != :blank }

  0 <= beat < board.marks.size and board.marks[beat] is not :blank
}

// The shading never misleads: while the player's marks are right, the right square is shaded.
pub proof fn shades_the_true_square(board: Board, beat: Int, walk: [Square]) {
  require 0 <= beat < board.marks.size and is_in_keeping(board, walk)
  claim if shaded(board, beat) returns squares { squares.has(walk[beat]) }

  keeps_its_place(board, beat, walk)
}

// A walk that's in keeping with the board meets each of the three conditions for shading.
pub proof fn keeps_its_place(board: Board, beat: Int, walk: [Square]) {
  require 0 <= beat < board.marks.size and is_in_keeping(board, walk)
  claim may_stand(board, beat, walk[beat])
  claim can_arrive(board, beat, walk[beat]) and can_leave(board, beat, walk[beat])
}

// The mark that "Pencil shaded" leaves on a beat. It's none if there's a number to keep, or if no
// square would be left.
pub fn shaded_in_pencil(board: Board, beat: Int) -> Mark? {
  require 0 <= beat < board.marks.size
  spec before = board.marks[beat]
  claim never panics
  claim (result is not none)
    == (before is not :numbered(_)
      and any square: Square { is_shaded(board, beat, square) and before.allows(square) })

  claim if result is some(mark) {
    mark is :penciled(_) and accepts(board, beat, mark) and every square: Square {
      mark.allows(square) == (is_shaded(board, beat, square) and before.allows(square))
    }
  }

  // It never adds a square to a beat that's marked.
  claim if result is some(:penciled(left)) and before != :blank {
    before is :penciled(had) and every square in left { had.has(square) }
  }

  // While the player's marks are right, it never rubs out the true square, or finds none to keep.
  claim every walk: List<Square> {
    if is_in_keeping(board, walk) and before is not :numbered(_) {
      result is some(mark) and mark.allows(walk[beat])
    }
  }

  squares = shaded(board, beat)
  left = match board.marks[beat] {
    :blank => squares
    // These keep their order, so that there's nothing to undo if they all stay.
    :penciled(marked) => marked.filter(square => squares.has(square))
    :numbered(_) => return none
  }

  if left.is_empty() { none } else { :penciled(left) }
}

pub data Move { from: Square, to: Square }

// It agrees with every glass, and comes from a mark on the beat before to a shaded square.
spec fn leads_in(board: Board, beat: Int, move: Move) -> Bool {
  is_marked(board, beat - 1)
    and may_stand(board, beat - 1, move.from)
    and is_shaded(board, beat, move.to)
    and board.clues.allows_move(beat, move.from, move.to)
}

// It agrees with every glass, and goes from a shaded square to a mark on the beat after.
spec fn leads_on(board: Board, beat: Int, move: Move) -> Bool {
  is_marked(board, beat + 1)
    and is_shaded(board, beat, move.from)
    and may_stand(board, beat + 1, move.to)
    and board.clues.allows_move(beat + 1, move.from, move.to)
}

// The moves that join the shaded squares to the marked footsteps on either side.
pub fn moves(board: Board, beat: Int) -> List<Move> {
  require 0 <= beat < board.marks.size
  claim never panics
  claim every move: Move {
    result.has(move) == (leads_in(board, beat, move) or leads_on(board, beat, move))
  }

  // While the player's marks are right, the true steps to and from a marked footstep have arrows.
  claim every walk: List<Square> {
    if is_in_keeping(board, walk) {
      (not is_marked(board, beat - 1) or result.has(Move { from: walk[beat - 1], to: walk[beat] }))
        and (not is_marked(board, beat + 1)
          or result.has(Move { from: walk[beat], to: walk[beat + 1] }))
    }
  }

  squares = shaded(board, beat)
  var found = List<Move>()
  if is_marked(board, beat - 1) {
    found.append(moves_between(board, beat, places(board, beat - 1), squares))
  }

  if is_marked(board, beat + 1) {
    found.append(moves_between(board, beat + 1, squares, places(board, beat + 1)))
  }

  found
}

fn moves_between(board: Board, beat: Int, starts: [Square], ends: [Square]) -> List<Move> {
  claim every move: Move {
    result.has(move)
      == (starts.has(move.from)
        and ends.has(move.to)
        and board.clues.allows_move(beat, move.from, move.to))
  }

  starts.flat_map(from => {
    ends.filter(to => board.clues.allows_move(beat, from, to)).map(to => Move { from, to })
  })
}
