// Which squares are shaded for a beat. All that these functions are given is a board, so the
// shading can reflect only the clues and the player's marks.
import ./board { Board }
import ./clues { fits }
import ./square { Square }

// Whether the marks leave room for this beat's footstep on this square.
spec fn may_stand(board: Board, beat: Int, square: Square) -> Bool {
  board.marks[beat].allows(square) and board.is_free(beat, square)
}

// A move that agrees with every glass comes here from where the footstep before may have been.
spec fn can_arrive(board: Board, beat: Int, square: Square) -> Bool {
  beat == 0 or any from: Square {
    may_stand(board, beat - 1, from) and board.clues.allows_move(beat, from, square)
  }
}

// If the next footstep is marked, such a move also leads on to it.
spec fn can_leave(board: Board, beat: Int, square: Square) -> Bool {
  beat + 1 == board.marks.size or board.marks[beat + 1] == :blank or any to: Square {
    may_stand(board, beat + 1, to) and board.clues.allows_move(beat + 1, square, to)
  }
}

// None of the player's marks rules out this walk.
pub spec fn is_in_keeping(board: Board, walk: [Square]) -> Bool {
  fits(board.clues, walk) and every beat, mark in board.marks { mark.allows(walk[beat]) }
}

pub fn places(board: Board, beat: Int) -> List<Square> {
  require 0 <= beat < board.marks.size
  claim every square: Square { result.has(square) == may_stand(board, beat, square) }

  marked = match board.marks[beat] {
    :blank => board.clues.house.floor()
    :penciled(squares) => squares
    :numbered(square) => [square]
  }

  marked.filter(square => board.is_free(beat, square))
}

pub fn shaded(board: Board, beat: Int) -> List<Square> {
  require 0 <= beat < board.marks.size
  claim every square: Square {
    result.has(square)
      == (board.is_free(beat, square)
        and can_arrive(board, beat, square)
        and can_leave(board, beat, square))
  }

  free = board.clues.house.floor().filter(square => board.is_free(beat, square))
  with_way_in(board, beat, with_way_on(board, beat, free))
}

fn with_way_in(board: Board, beat: Int, squares: [Square]) -> List<Square> {
  require 0 <= beat < board.marks.size
  claim every square: Square {
    result.has(square) == (squares.has(square) and can_arrive(board, beat, square))
  }

  if beat == 0 { return squares }
  before = places(board, beat - 1)
  squares.filter(square => before.any(from => board.clues.allows_move(beat, from, square)))
}

fn with_way_on(board: Board, beat: Int, squares: [Square]) -> List<Square> {
  require 0 <= beat < board.marks.size
  claim every square: Square {
    result.has(square) == (squares.has(square) and can_leave(board, beat, square))
  }

  if not is_marked(board, beat + 1) { return squares }
  after = places(board, beat + 1)
  squares.filter(square => after.any(to => board.clues.allows_move(beat + 1, square, to)))
}

pub fn is_marked(board: Board, beat: Int) -> Bool {
  0 <= beat < board.marks.size and board.marks[beat] is not :blank
}

// The shading never misleads: while the player's marks are right, the right square is shaded.
pub proof fn shades_the_true_square(board: Board, beat: Int, walk: [Square]) {
  require 0 <= beat < board.marks.size and is_in_keeping(board, walk)
  claim if shaded(board, beat) returns squares { squares.has(walk[beat]) }

  keeps_its_place(board, beat, walk)
}

// A walk that's in keeping with the board meets each of the three conditions for shading.
pub proof fn keeps_its_place(board: Board, beat: Int, walk: [Square]) {
  require 0 <= beat < board.marks.size and is_in_keeping(board, walk)
  claim may_stand(board, beat, walk[beat])
  claim can_arrive(board, beat, walk[beat]) and can_leave(board, beat, walk[beat])
}

pub data Move { from: Square, to: Square }

// The moves that join the shaded squares to the marked footsteps on either side.
pub fn moves(board: Board, beat: Int) -> List<Move> {
  squares = shaded(board, beat)
  var found = List<Move>()
  if is_marked(board, beat - 1) {
    found.append(moves_between(board, beat, places(board, beat - 1), squares))
  }

  if is_marked(board, beat + 1) {
    found.append(moves_between(board, beat + 1, squares, places(board, beat + 1)))
  }

  found
}

fn moves_between(board: Board, beat: Int, starts: [Square], ends: [Square]) -> List<Move> {
  starts.flat_map(from => {
    ends.filter(to => board.clues.allows_move(beat, from, to)).map(to => Move { from, to })
  })
}
