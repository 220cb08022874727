// The puzzle that's open, and what the player does to it.
import router
import ./notebook { Case }
import ./rules/board { Board, Mark }
import ./rules/faults
import ./rules/generator { Night, generate }
import ./rules/square { Square }
import ./rules/levels { Level }

pub live case = Case {
  level: Level.from_name(router.query("house") else "") else :cottage,
  night: Night.of((router.query("night") else "").to_int() else 1) else 1,
}

// The puzzle's walk is dropped here, so nothing on the page can depend on it.
pub live clues = generate(@case.level, @case.night).clues
pub live board = Board.restored(@clues, notebook.marks_for(@case))
pub live is_solved = @board.is_solved()

var wanted_beat = 1

// The selected beat. It's limited because a shorter puzzle may have just been opened.
pub live beat = min(@wanted_beat, @board.beats() - 1)

// A word about what the player just did, which lasts until they do something else.
pub var notice: Text? = none

task open_case {
  restart on @case

  select(@board.next_gap(0) else 0)
}

pub fn select(beat: Int) {
  @wanted_beat = beat.clamp(0, @board.beats() - 1)
  @notice = none
}

// A press on a square. If that has another beat's number, it selects that beat.
pub fn choose(square: Square) {
  if @board.beat_at(square) is some(beat) and beat != @beat {
    select(beat)
  } else if not @clues.house.is_floor(square) {
    @notice = "Nothing that heavy could stand on the furniture."
  } else if @board.is_printed(@beat) {
    @notice = "A muddy print can't be changed. Pick another beat first."
  } else if @board.footstep(@beat) == square {
    erase()
  } else {
    number(square)
  }
}

fn number(square: Square) {
  write(:numbered(square))

  // A footstep that disagrees stays selected, so that it's easy to move.
  if not faults.is_faulty(@board, @beat) and not faults.is_faulty(@board, @beat + 1) {
    select(@board.next_gap(@beat) else @beat)
  }
}

pub fn erase() { write(:blank) }

fn write(mark: Mark) {
  var changed = copy @board
  changed.write(@beat, mark)
  keep(changed)
}

fn keep(changed: Board) {
  @notice = none
  if changed.marks != @board.marks { notebook.save(@case, changed.marks, changed.is_solved()) }
}
