// The puzzle that's open, and what the player does to it.
import ./address
import ./history { Direction, Snapshot }
import ./message
import ./notebook
import ./picture/creature { Creature }
import ./replay
import ./rules/board { Board, Mark }
import ./rules/faults { first_fault, is_faulty }
import ./rules/generator { generate, generate_stormy }
import ./rules/hints { hint }
import ./rules/ink { inked }
import ./rules/requests { request }
import ./rules/shading { shaded, shaded_in_pencil }
import ./rules/square { Square }
import ./sound
import ./words { advice }

// The puzzle's walk is dropped here. A hint has to work it out again from the clues.
pub live clues = match address.case.weather {
  :calm => generate(address.case.level, address.case.night).clues
  :storm => generate_stormy(address.case.level, address.case.night).clues
}

pub live board = Board.restored(@clues, notebook.marks_for(address.case))
pub live creature = Creature.all[(address.case.night - 1 + 2 * Int(address.case.level)) % Creature.all.size]
pub live is_solved = @board.is_solved()

var wanted_beat = 1

// The selected beat. It's limited because a shorter puzzle may have just been opened.
pub live beat = min(@wanted_beat, @board.beats() - 1)

pub var has_pencil = false

// The board as this tab last left it or found it.
var last_seen: Board? = none

pub live can_undo = history.can_undo(address.case)
pub live can_redo = history.can_redo(address.case)
pub live can_mark = not @is_solved and not @board.is_printed(@beat)
pub live can_erase = @can_mark and @board.marks[@beat] is not :blank

pub live can_pencil_shaded =
  @can_mark and @board.footstep(@beat) is none and not shaded(@board, @beat).is_empty()

pub live can_ink = inked(@board).marks != @board.marks
pub live is_untouched = @board.marks == Board(@clues).marks

task open_case {
  restart on address.case

  select_first_gap()
  address.settle()  // This comes last, since selecting a beat would end its word about the link.
}

// Another puzzle has been opened, or another tab has marked this one. A remark or a hint may not be
// true of those marks.
task follow_outside_change {
  restart on @board

  if @last_seen != @board {
    @last_seen = @board
    message.report(:outside_change)
  }
}

// The player's choice of a beat, which also ends a replay.
pub fn select(beat: Int) {
  replay.stop()
  follow(beat)
  message.report(:selection(beat))
}

pub fn follow(beat: Int) { @wanted_beat = beat.clamp(0, @board.beats() - 1) }

fn select_first_gap() {
  select(@board.next_gap(0) else first_fault(@board) else @board.beats() - 1)
}

pub fn toggle_pencil() {
  message.report(:other_action)
  @has_pencil = not @has_pencil
}

// A press on a square. If that has another beat's number, it selects that beat.
pub fn choose(square: Square, in_pencil: Bool) {
  if @board.beat_at(square) is some(beat) and beat != @beat {
    select(beat)
  } else if @is_solved {
    message.report(:other_action)
  } else if not @clues.house.is_floor(square) {
    message.say(:remark, "Nothing that heavy could stand on the furniture.")
  } else if @board.is_printed(@beat) {
    message.say(:remark, "A muddy print can't be changed. Pick another beat first.")
  } else if in_pencil {
    var changed = copy @board
    changed.toggle_pencil(@beat, square)
    keep(changed)
  } else if @board.footstep(@beat) == square {
    erase()
  } else {
    number(square)
  }
}

fn number(square: Square) {
  write(:numbered(square))
  sound.footstep(square, @clues.glasses)
  if @is_solved {
    celebrate()
    return
  }

  if replay.likes_motion() { replay.splash(square) }

  // A footstep that disagrees stays selected, so that it's easy to move.
  if not is_faulty(@board, @beat) and not is_faulty(@board, @beat + 1) {
    select(@board.next_gap(@beat) else first_fault(@board) else @beat)
  }
}

fn celebrate() {
  if replay.likes_motion() { replay.play() } else { select(@board.beats() - 1) }
}

pub fn pencil_shaded() {
  if not @can_pencil_shaded { return }
  if shaded_in_pencil(@board, @beat) is some(mark) {
    write(mark)
    select(@board.blank_beside(@beat) else @beat)
  } else {
    message.say(
      :remark,
      "Footstep {@beat + 1} is unchanged, since none of its pencil marks agrees with the shading.",
    )
  }
}

pub fn ink() {
  if not @can_ink { return }
  changed = inked(@board)
  count = changed.footsteps().size - @board.footsteps().size
  keep(changed)
  if @is_solved {
    celebrate()
  } else {
    select_first_gap()
    message.say(:remark, "Inked {count.with_noun("footstep", "footsteps")}.")
  }
}

// A hint says where to look, and leaves the marking to the player.
pub fn show_hint() {
  if message.hint_left is some(left) {
    select(left.beat)
    message.report(:hint_again)
    return
  }

  found = hint(@board, address.case.level.method(address.case.weather)) else return
  select(found.beat())
  asked = request(@board, found)
  message.say(
    if asked.squares.is_empty() { :remark } else { :under_way(asked) },
    advice(@board, found),
    squares: if found is :idea(_, idea) { idea.squares() } else { [] },
  )
}

pub fn erase() {
  if @can_erase { write(:blank) }
}

pub fn start_over() {
  keep(Board(@clues))
  select_first_gap()
}

fn write(mark: Mark) {
  var changed = copy @board
  changed.write(@beat, mark)
  keep(changed)
}

// Every change but Undo and Redo comes through here.
fn keep(changed: Board) {
  message.report(:marking(@board, changed))
  if changed.marks == @board.marks { return }
  history.record(address.case, Snapshot { marks: @board.marks, beat: @beat }, changed.marks)
  save(changed)
}

fn save(changed: Board) {
  @last_seen = changed
  notebook.save(address.case, changed)
}

pub fn undo() { retrace(:back) }
pub fn redo() { retrace(:forward) }

fn retrace(direction: Direction) {
  now = Snapshot { marks: @board.marks, beat: @beat }
  snapshot = history.step(address.case, direction, now) else return
  message.report(:undo_or_redo)
  save(Board.restored(@clues, snapshot.marks))
  select(snapshot.beat)
}
