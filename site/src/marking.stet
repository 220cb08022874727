// What a press on a square does to the marks, and what each tool but Hint does.
import ./address
import ./game
import ./history { Direction, Snapshot }
import ./message
import ./replay
import ./rules/board { Board, Mark }
import ./rules/faults { first_fault, is_faulty }
import ./rules/ink { inked }
import ./rules/shading { shaded, shaded_in_pencil }
import ./rules/square { Square }
import ./selection { select, select_first_unnumbered }
import ./sound

pub var has_pencil = false

pub live can_undo = history.can_undo(address.case)
pub live can_redo = history.can_redo(address.case)
pub live can_mark = not game.is_solved and not game.board.is_printed(selection.beat)
pub live can_erase = @can_mark and game.board.marks[selection.beat] is not :blank

pub live can_pencil_shaded = @can_mark
  and game.board.footstep(selection.beat) is none
  and not shaded(game.board, selection.beat).is_empty()

pub live can_ink = inked(game.board).marks != game.board.marks
pub live is_untouched = game.board.marks == Board(game.clues).marks

pub fn toggle_pencil() {
  message.report(:other_action)
  @has_pencil = not @has_pencil
}

// A press on a square. If that has another beat's number, it selects that beat.
pub fn choose(square: Square, in_pencil: Bool) {
  if game.board.beat_at(square) is some(beat) and beat != selection.beat {
    select(beat)
  } else if game.is_solved {
    message.report(:other_action)
  } else if not game.clues.house.is_floor(square) {
    message.say(:remark, "Nothing that heavy could stand on the furniture.")
  } else if game.board.is_printed(selection.beat) {
    message.say(:remark, "A muddy print can't be changed. Pick another beat first.")
  } else if in_pencil {
    var changed = copy game.board
    changed.toggle_pencil(selection.beat, square)
    keep(changed)
  } else if game.board.footstep(selection.beat) == square {
    erase()
  } else {
    number(square)
  }
}

fn number(square: Square) {
  write(:numbered(square))
  sound.footstep(square, game.clues.glasses)
  if game.is_solved {
    celebrate()
    return
  }

  if replay.likes_motion() { replay.splash(square) }

  // A footstep that disagrees stays selected, so that it's easy to move.
  if not is_faulty(game.board, selection.beat) and not is_faulty(game.board, selection.beat + 1) {
    select(
      game.board.next_unnumbered(selection.beat) else first_fault(game.board) else selection.beat
    )
  }
}

fn celebrate() {
  if replay.likes_motion() { replay.play() } else { select(game.board.beats() - 1) }
}

pub fn pencil_shaded() {
  if not @can_pencil_shaded { return }
  if shaded_in_pencil(game.board, selection.beat) is some(mark) {
    write(mark)
    select(game.board.blank_beside(selection.beat) else selection.beat)
  } else {
    message.say(
      :remark,
      "Footstep {selection.beat + 1} is unchanged, since none of its pencil marks agrees with the shading.",
    )
  }
}

pub fn ink() {
  if not @can_ink { return }
  changed = inked(game.board)
  count = changed.footsteps().size - game.board.footsteps().size
  keep(changed)
  if game.is_solved {
    celebrate()
  } else {
    select_first_unnumbered()
    message.say(:remark, "Inked {count.with_noun("footstep", "footsteps")}.")
  }
}

pub fn erase() {
  if @can_erase { write(:blank) }
}

pub fn start_over() {
  keep(Board(game.clues))
  select_first_unnumbered()
}

fn write(mark: Mark) {
  var changed = copy game.board
  changed.write(selection.beat, mark)
  keep(changed)
}

// Every change but Undo and Redo comes through here.
fn keep(changed: Board) {
  message.report(:marking(game.board, changed))
  if changed.marks == game.board.marks { return }
  history.record(
    address.case,
    Snapshot { marks: game.board.marks, beat: selection.beat },
    changed.marks,
  )
  game.save(changed)
}

pub fn undo() { retrace(:back) }
pub fn redo() { retrace(:forward) }

fn retrace(direction: Direction) {
  now = Snapshot { marks: game.board.marks, beat: selection.beat }
  snapshot = history.step(address.case, direction, now) else return
  message.report(:undo_or_redo)
  game.save(Board.restored(game.clues, snapshot.marks))
  select(snapshot.beat)
}
