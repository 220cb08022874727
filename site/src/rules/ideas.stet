// The two ideas that a stormy night needs. Each rubs out pencil marks, because the creature never
// revisits a square.
import ./board { Board, Mark, accepts, is_penciled }
import ./shading { is_in_keeping, is_marked, may_stand, places, showing_pencil_marks }
import ./square { Square }

// Two beats, and the two squares that they take up between them.
pub data Pair { earlier: Int, later: Int, one: Square, other: Square }

// Why a beat loses a pencil mark. In a turn, the only way to `square` is from `back`, and the only
// way on is to `back` again.
pub type Idea = pair(Pair) | turn(square: Square, back: Square)

// The squares that it rests on.
pub fn Idea.squares(self) -> List<Square> {
  match self {
    :pair(pair) => [pair.one, pair.other]
    :turn(square, back) => [square, back]
  }
}

// The beat is penciled on these two squares and no others, not counting any that a number hides.
pub spec fn is_confined(board: Board, beat: Int, one: Square, other: Square) -> Bool {
  0 <= beat < board.marks.size and board.marks[beat] is :penciled(_) and every square: Square {
    may_stand(board, beat, square) == (square == one or square == other)
  }
}

pub spec fn is_pair(board: Board, pair: Pair) -> Bool {
  pair.earlier < pair.later
    and pair.one != pair.other
    and is_confined(board, pair.earlier, pair.one, pair.other)
    and is_confined(board, pair.later, pair.one, pair.other)
}

// Between two marked beats, the square has just one agreeing move in and just one out, and both
// join it to `back`.
pub spec fn is_turn(board: Board, beat: Int, square: Square, back: Square) -> Bool {
  is_marked(board, beat - 1)
    and is_marked(board, beat + 1)
    and (every from: Square {
      (may_stand(board, beat - 1, from) and board.clues.allows_move(beat, from, square))
        == (from == back)
    })
    and every to: Square {
      (may_stand(board, beat + 1, to) and board.clues.allows_move(beat + 1, square, to))
        == (to == back)
    }
}

// The rule for both ideas: this one holds, and rubs out a pencil mark that the player can see.
pub spec fn rules_out(board: Board, beat: Int, idea: Idea, square: Square) -> Bool {
  0 <= beat < board.marks.size
    and board.marks[beat] is :penciled(_)
    and may_stand(board, beat, square)
    and match idea {
      :pair(pair) => is_pair(board, pair)
        and beat != pair.earlier
        and beat != pair.later
        and (square == pair.one or square == pair.other)
      :turn(tip, back) => square == tip and is_turn(board, beat, tip, back)
    }
}

pub spec fn applies(board: Board, beat: Int, idea: Idea) -> Bool {
  any square: Square { rules_out(board, beat, idea, square) }
}

// An idea never misleads: while the player's marks are right, it spares the right square.
pub proof fn spares_the_true_square(board: Board, beat: Int, idea: Idea, walk: [Square]) {
  require 0 <= beat < board.marks.size and is_in_keeping(board, walk)
  claim not rules_out(board, beat, idea, walk[beat])
}

// No other idea comes before this one. A pair comes before a turn, and then an earlier beat does.
pub spec fn comes_first(board: Board, beat: Int, idea: Idea) -> Bool {
  every other_beat: Int {
    every other: Idea {
      if applies(board, other_beat, other) {
        if (idea is :pair(_)) == (other is :pair(_)) {
          beat <= other_beat
        } else {
          idea is :pair(_)
        }
      }
    }
  }
}

pub spec fn has_no_idea(board: Board) -> Bool {
  every beat: Int {
    every idea: Idea { not applies(board, beat, idea) }
  }
}

// The first idea that rubs out a mark, with the beat that loses it.
pub fn first_idea(board: Board) -> (Int, Idea)? {
  claim never panics
  claim if result is some((beat, idea)) {
    applies(board, beat, idea) and comes_first(board, beat, idea)
  } else {
    has_no_idea(board)
  }

  found = pairs(board)
  for beat in 0..board.beats() {
    invariant every done in 0..beat {
      every pair: Pair { not applies(board, done, :pair(pair)) }
    }

    if pair_against(board, beat, found) is some(pair) { return (beat, :pair(pair)) }
  }

  for beat in 0..board.beats() {
    invariant every done in 0..beat {
      every idea: Idea { not applies(board, done, idea) }
    }

    if turn_at(board, beat) is some(turn) { return (beat, turn) }
  }

  none
}

// The two squares of a beat that's penciled on just two.
fn two_squares(board: Board, beat: Int) -> (Square, Square)? {
  require 0 <= beat < board.marks.size
  claim never panics
  claim if result is some((one, other)) { one != other and is_confined(board, beat, one, other) }
  claim every one: Square {
    every other: Square {
      if one != other and is_confined(board, beat, one, other) {
        result == (one, other) or result == (other, one)
      }
    }
  }

  [one, other] = showing_pencil_marks(board, beat) else return none
  (one, other)
}

// The same pair, with its squares named the other way round.
spec fn swapped(pair: Pair) -> Pair { Pair { ..pair, one: pair.other, other: pair.one } }

fn pairs(board: Board) -> List<Pair> {
  claim never panics
  claim every pair in result { is_pair(board, pair) }
  claim every pair: Pair {
    if is_pair(board, pair) { result.has(pair) or result.has(swapped(pair)) }
  }

  var found = List<Pair>()
  for earlier in 0..board.beats() {
    (one, other) = two_squares(board, earlier) else continue
    for later in earlier + 1..board.beats() {
      invariant every pair: Pair {
        if is_pair(board, pair) and (pair.earlier, pair.later) < (earlier, later) {
          found.has(pair) or found.has(swapped(pair))
        }
      }

      squares = two_squares(board, later)
      if squares == (one, other) or squares == (other, one) {
        found.push(Pair { earlier, later, one, other })
      }
    }
  }

  found
}

fn pair_against(board: Board, beat: Int, found: [Pair]) -> Pair? {
  require 0 <= beat < board.marks.size
  proved require every pair in found { is_pair(board, pair) }
  claim never panics
  claim if result is some(pair) {
    applies(board, beat, :pair(pair))
  } else {
    every pair in found {
      not applies(board, beat, :pair(pair)) and not applies(board, beat, :pair(swapped(pair)))
    }
  }

  squares = showing_pencil_marks(board, beat)
  found.first_where(pair => {
    beat != pair.earlier
      and beat != pair.later
      and (squares.has(pair.one) or squares.has(pair.other))
  })
}

fn turn_at(board: Board, beat: Int) -> Idea? {
  require 0 <= beat < board.marks.size
  claim never panics
  claim if result is some(idea) {
    idea is :turn(_, _) and applies(board, beat, idea)
  } else {
    every square: Square {
      every back: Square { not rules_out(board, beat, :turn(square, back), square) }
    }
  }

  if not is_marked(board, beat - 1) or not is_marked(board, beat + 1) { return none }
  (before, after) = (places(board, beat - 1), places(board, beat + 1))
  for square in showing_pencil_marks(board, beat) {
    from = sole(before.filter(from => board.clues.allows_move(beat, from, square))) else continue
    to = sole(after.filter(to => board.clues.allows_move(beat + 1, square, to))) else continue
    if from == to { return :turn(square, from) }
  }

  none
}

// The one square that's in the list, if there's just one.
fn sole(squares: [Square]) -> Square? {
  claim never panics
  claim every only: Square {
    (result == only) == every square: Square { squares.has(square) == (square == only) }
  }

  first = try squares.first()
  if squares.all(square => square == first) { first } else { none }
}

// The beat's pencil marks that the idea rubs out.
pub fn ruled_out(board: Board, beat: Int, idea: Idea) -> List<Square> {
  require 0 <= beat < board.marks.size
  claim if applies(board, beat, idea) {
    every square: Square { result.has(square) == rules_out(board, beat, idea, square) }
  }

  showing_pencil_marks(board, beat).filter(square => match idea {
    :pair(pair) => square == pair.one or square == pair.other
    :turn(tip, _) => square == tip
  })
}

// The mark is the beat's own, less just what the idea rules out.
pub spec fn is_rubbed_out(board: Board, beat: Int, idea: Idea, mark: Mark) -> Bool {
  applies(board, beat, idea) and mark is :penciled(_) and every square: Square {
    is_penciled(mark, square)
      == (is_penciled(board.marks[beat], square) and not rules_out(board, beat, idea, square))
  }
}

// What's left of a beat's pencil marks after an idea. It's none if nothing would be.
pub fn rubbed_out(board: Board, beat: Int, idea: Idea) -> Mark? {
  proved require applies(board, beat, idea)
  claim if result is some(mark) {
    is_rubbed_out(board, beat, idea, mark) and accepts(board, beat, mark)
  }

  claim if result is some(:penciled(left)) {
    board.marks[beat] is :penciled(had) and left.size < had.size
  }

  claim every walk: List<Square> {
    if is_in_keeping(board, walk) { result is some(mark) and mark.allows(walk[beat]) }
  }

  :penciled(squares) = board.marks[beat] else panic("an idea applies only to pencil marks")
  gone = ruled_out(board, beat, idea)
  left = squares.filter(square => not gone.has(square))
  if left.is_empty() { none } else { :penciled(left) }
}
