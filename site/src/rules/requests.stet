// The pencil marks that a hint asks for, and how many of them a player has yet to make. A beat
// that's half done can look wrong, or look settled, so it mustn't be judged for a new hint.
import ./board { Board, Mark, is_penciled }
import ./hints { Hint, hint }
import ./ideas { applies, ruled_out, rules_out }
import ./reasoning { Method }
import ./shading { is_in_keeping, may_stand, places }
import ./square { Square }

// The squares to press with the pencil, each of which makes or rubs out one of this beat's marks.
pub data Request { beat: Int, squares: List<Square> }

// A hint that gives a number, or points out a mistake, asks for no squares.
pub fn request(board: Board, given: Hint) -> Request {
  require 0 <= given.beat() < board.marks.size
  claim result.beat == given.beat()
  claim every square: Square {
    match given {
      :step(beat, :penciled(wanted)) => result.squares.has(square)
        == if board.marks[beat] is :blank {
          wanted.has(square)
        } else {
          may_stand(board, beat, square) and not wanted.has(square)
        }
      :idea(beat, idea) => if applies(board, beat, idea) {
        result.squares.has(square) == rules_out(board, beat, idea, square)
      }
      else => not result.squares.has(square)
    }
  }

  squares = match given {
    :step(beat, :penciled(wanted)) if board.marks[beat] is :blank => wanted
    :step(beat, :penciled(wanted)) => places(board, beat).filter(square => not wanted.has(square))
    :idea(beat, idea) => ruled_out(board, beat, idea)
    else => []
  }

  Request { beat: given.beat(), squares }
}

spec fn is_toggled(before: Board, after: Board, beat: Int, square: Square) -> Bool {
  is_penciled(before.marks[beat], square) != is_penciled(after.marks[beat], square)
}

// Nothing has changed but pencil marks that were asked for.
spec fn obeys(request: Request, before: Board, after: Board) -> Bool {
  (every beat, was in before.marks { beat == request.beat or after.marks[beat] == was })
    and after.marks[request.beat] is not :numbered(_)
    and every square: Square {
      if is_toggled(before, after, request.beat, square) { request.squares.has(square) }
    }
}

// What's left after a change to the marks. It's none if that finishes the request, or strays from
// it.
pub fn Request.left_after(self, before: Board, after: Board) -> Request? {
  require 0 <= @beat < before.marks.size and after.marks.size == before.marks.size
  claim (result is not none)
    == (obeys(self, before, after)
      and any square in @squares { not is_toggled(before, after, @beat, square) })

  claim if result is some(left) {
    left.beat == @beat and every square: Square {
      left.squares.has(square)
        == (@squares.has(square) and not is_toggled(before, after, @beat, square))
    }
  }

  for beat, was in before.marks {
    if beat != @beat and after.marks[beat] != was { return none }
  }

  if after.marks[@beat] is :numbered(_) { return none }
  (had, has) = (penciled_squares(before.marks[@beat]), penciled_squares(after.marks[@beat]))
  toggled = (had + has).filter(square => had.has(square) != has.has(square))
  if toggled.any(square => not @squares.has(square)) { return none }
  squares = @squares.filter(square => not toggled.has(square))
  if squares.is_empty() { none } else { Request { beat: @beat, squares } }
}

// These include the squares where a number hides the mark.
fn penciled_squares(mark: Mark) -> List<Square> {
  claim every square: Square { result.has(square) == is_penciled(mark, square) }

  if mark is :penciled(squares) { squares } else { [] }
}

// While the player's marks are right, they're right again once all that a hint asked has been done.
// So the next hint can't blame them.
pub proof fn ends_with_right_marks(board: Board, method: Method, after: Board, walk: [Square]) {
  require is_in_keeping(board, walk) and after.clues == board.clues
  claim if hint(board, method) returns some(given) and request(board, given) returns asked {
    is_done = every square in asked.squares { is_toggled(board, after, asked.beat, square) }
    if is_done and obeys(asked, board, after) { is_in_keeping(after, walk) }
  }
}
