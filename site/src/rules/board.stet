// The clues, with what the player has written over them. A board doesn't know the answer.
import json { Json }
import ./clues { Clues, fits }
import ./house { House }
import ./square { Square }

// What's written down for one beat. Pencil marks say that the footstep is on one of those squares.
pub type Mark = blank | penciled(List<Square>) | numbered(Square)
pub Mark is Json

pub fn Mark.allows(self, square: Square) -> Bool {
  claim result == (self == :blank or self == :numbered(square) or is_penciled(self, square))

  match self {
    :blank => true
    :penciled(squares) => squares.has(square)
    :numbered(numbered) => numbered == square
  }
}

pub spec fn is_penciled(mark: Mark, square: Square) -> Bool {
  mark is :penciled(squares) and squares.has(square)
}

// A penciled beat has at least one square, and they're all different and all on the floor. One may
// be under another beat's number, which hides it.
pub spec fn is_tidy(house: House, mark: Mark) -> Bool {
  if mark is :penciled(squares) {
    squares.size > 0
      and squares.all_distinct(square => square)
      and every square in squares { house.is_floor(square) }
  } else {
    true
  }
}

// The same mark, without the pencil marks that can't be on this floor.
fn tidied(house: House, mark: Mark) -> Mark {
  claim is_tidy(house, result)
  claim (result == mark) == is_tidy(house, mark)
  claim if result is :numbered(_) { result == mark }
  claim every square: Square {
    is_penciled(result, square) == (is_penciled(mark, square) and house.is_floor(square))
  }

  :penciled(squares) = mark else return mark
  var kept = List<Square>()
  for square in squares {
    if house.is_floor(square) { kept.push_unique(square) }
  }

  if kept.is_empty() { :blank } else { :penciled(kept) }
}

pub type Board { pub readonly clues: Clues, pub readonly marks: List<Mark> }
  claim @marks.size == @clues.prints.size
  // A muddy print is never moved or rubbed out.
  claim every beat, print in @clues.prints {
    if print is some(square) { @marks[beat] == :numbered(square) }
  }
  // The player's numbers are on the floor, and each has its square to itself.
  claim every beat, mark in @marks {
    if @clues.prints[beat] is none and mark is :numbered(square) {
      @clues.house.is_floor(square)
        and every other in 0..@marks.size { other == beat or @marks[other] != mark }
    }
  }
  claim every mark in @marks { is_tidy(@clues.house, mark) }

pub fn Board.new(take clues: Clues) -> Board {
  claim result.clues == clues
  claim every beat, print in clues.prints {
    if print is none { result.marks[beat] == :blank }
  }

  marks = clues.prints.map(print => if print is some(square) {
    Mark.numbered(square)
  } else {
    Mark.blank
  })

  Board { clues, marks }
}

pub fn Board.beats(self) -> Size { @marks.size }

pub fn Board.is_printed(self, beat: Int) -> Bool { @clues.prints[beat] is not none }

// The square that has this beat's number, if one does.
pub fn Board.footstep(self, beat: Int) -> Square? {
  if @marks.get(beat) is some(:numbered(square)) { square } else { none }
}

pub fn Board.beat_at(self, square: Square) -> Int? { @marks.find(:numbered(square)) }

// The beats that are penciled on a square. A number there hides them.
pub fn Board.penciled_at(self, square: Square) -> List<Int> {
  claim every beat: Int {
    result.has(beat)
      == (0 <= beat < @marks.size
        and is_penciled(@marks[beat], square)
        and not @marks.has(:numbered(square)))
  }

  claim every later in 0..result.size {
    every earlier in 0..later { result[earlier] < result[later] }
  }

  var beats = List<Int>()
  if @beat_at(square) is not none { return beats }
  for beat, mark in @marks {
    if mark is :penciled(squares) and squares.has(square) { beats.push(beat) }
  }

  beats
}

// Whether this beat's footstep could go here without landing on furniture or on another number.
pub fn Board.is_free(self, beat: Int, square: Square) -> Bool {
  claim result
    == (@clues.house.is_floor(square)
      and every other, mark in @marks { other == beat or mark != :numbered(square) })

  for other, mark in @marks {
    if other != beat and mark is :numbered(taken) and taken == square { return false }
  }

  @clues.house.is_floor(square)
}

pub spec fn accepts(board: Board, beat: Int, mark: Mark) -> Bool {
  has_room = if mark is :numbered(square) { board.is_free(beat, square) } else { true }
  board.clues.prints[beat] is none and has_room and is_tidy(board.clues.house, mark)
}

// Replaces a beat's mark. It returns false for a muddy print, a number whose square isn't free, or
// pencil marks that aren't tidy. A mark that goes against the glasses is accepted, since the player
// is allowed to be wrong.
pub fn Board.write(edit self, beat: Int, mark: Mark) -> ignorable Bool {
  require 0 <= beat < @marks.size
  claim result == accepts(old self, beat, mark)
  claim @clues == old @clues
  claim every other, before in old @marks {
    @marks[other] == if result and other == beat { mark } else { before }
  }

  if @is_printed(beat) { return false }
  if mark is :numbered(square) and not @is_free(beat, square) { return false }
  if tidied(@clues.house, mark) != mark { return false }
  @marks[beat] = mark
  true
}

// Adds a pencil mark, or takes it away if it's there. A pencil mark replaces the beat's number.
pub fn Board.toggle_pencil(edit self, beat: Int, square: Square) {
  require 0 <= beat < @marks.size
  spec is_allowed = old @clues.prints[beat] is none and (old self).is_free(beat, square)
  claim @clues == old @clues
  claim every other, was in old @marks { (is_allowed and other == beat) or @marks[other] == was }
  claim if is_allowed {
    @marks[beat] is not :numbered(_) and every place: Square {
      is_penciled(@marks[beat], place)
        == (is_penciled(old @marks[beat], place) != (place == square))
    }
  }

  if not @is_free(beat, square) { return }
  before = if @marks[beat] is :penciled(squares) { squares } else { [] }
  after = if before.has(square) {
    before.filter(other => other != square)
  } else {
    before + [square]
  }

  @write(beat, if after.is_empty() { :blank } else { :penciled(after) })
}

// The board has all that belongs of a mark that was saved for this beat. A number gives way only to
// furniture, a muddy print or an earlier number.
spec fn keeps(board: Board, beat: Int, saved: Mark) -> Bool {
  match saved {
    :blank => true
    :penciled(squares) => every square in squares {
      is_penciled(board.marks[beat], square) or not board.clues.house.is_floor(square)
    }
    :numbered(square) => not board.clues.house.is_floor(square) or any other, mark in board.marks {
      mark == saved and (other <= beat or board.clues.prints[other] is not none)
    }
  }
}

// Saved marks may come from anywhere, so any that don't belong on this board are left out.
pub fn Board.restored(take clues: Clues, saved: [Mark]) -> Board {
  claim result.clues == clues
  claim never panics

  // The page's board is always a restored one, so this is what keeps a mark from being lost.
  claim every own: Board {
    if own.clues == clues and own.marks == saved { result.marks == saved }
  }

  // A bad mark never takes a good one with it.
  claim every beat in 0..min(saved.size, clues.prints.size) {
    clues.prints[beat] is not none or keeps(result, beat, saved[beat])
  }

  // No mark is made up.
  claim every beat, mark in result.marks {
    if clues.prints[beat] is none and mark != :blank {
      beat < saved.size
        and (mark is not :numbered(_) or mark == saved[beat])
        and every square: Square {
          if is_penciled(mark, square) { is_penciled(saved[beat], square) }
        }
    }
  }

  var board = Board(clues)
  for beat in 0..min(saved.size, board.beats()) {
    invariant every later in beat..board.marks.size {
      if clues.prints[later] is none { board.marks[later] == :blank }
    }

    invariant every own: Board {
      if own.clues == clues and own.marks == saved {
        every done in 0..beat { board.marks[done] == saved[done] }
      }
    }

    board.write(beat, tidied(clues.house, saved[beat]))
  }

  board
}

// The numbered squares, in order. Until every beat has a number, this is shorter than the walk.
pub fn Board.footsteps(self) -> List<Square> {
  // The replay follows these, so it shows the walk that was solved.
  claim every walk: List<Square> {
    if is_numbered_as(self, walk) { result == walk }
  }

  @marks.filter_map(mark => if mark is :numbered(square) { some(square) } else { none })
}

// The whole walk, once every beat has a number.
pub fn Board.walk(self) -> List<Square>? {
  claim if result is some(walk) { is_numbered_as(self, walk) }
  claim every walk: List<Square> {
    if is_numbered_as(self, walk) { result == walk }
  }

  var walk = List<Square>()
  for beat in 0..@beats() { walk.push(try @footstep(beat)) }

  walk
}

pub spec fn is_numbered_as(board: Board, walk: [Square]) -> Bool {
  walk.size == board.marks.size
    and every beat, square in walk { board.marks[beat] == :numbered(square) }
}

pub fn Board.is_solved(self) -> Bool {
  claim result == any walk: List<Square> { is_numbered_as(self, walk) and fits(@clues, walk) }

  @walk() is some(walk) and @clues.is_solved_by(walk)
}

// Where to go after numbering a beat: onward, or backward for someone who's working from the end,
// or else to the first beat that has no number.
pub fn Board.next_unnumbered(self, beat: Int) -> Int? {
  for near in [beat + 1, beat - 1] {
    if 0 <= near < @beats() and @footstep(near) is none { return near }
  }

  @marks.find_where(mark => mark is not :numbered(_))
}

// Where to look after penciling a beat in.
pub fn Board.blank_beside(self, beat: Int) -> Int? {
  [beat + 1, beat - 1].first_where(near => @marks.get(near) is some(:blank))
}
