// The puzzle that's open, and its board.
import ./address
import ./message
import ./notebook
import ./picture/creature { Creature }
import ./rules/board { Board }
import ./rules/generator { generate }
import ./selection

// The puzzle's walk is dropped here. A hint has to work it out again from the clues.
pub live clues = generate(address.case.level, address.case.night, address.case.weather).clues

pub live board = Board.restored(@clues, notebook.marks_for(address.case))
pub live is_solved = @board.is_solved()

pub live creature =
  Creature.all[(address.case.night - 1 + 2 * Int(address.case.level)) % Creature.all.size]

task open_case {
  restart on address.case

  selection.select_first_unnumbered()
  address.settle()  // This comes last, since selecting a beat would end its word about the link.
}

// The board as this tab last left it or found it, which tells its own changes from any other.
//
// history.stet watches for other tabs too, and neither can do the other's job. This follows only
// the night that's showing, even one that this tab has never marked. That follows only the nights
// that this tab has marked, even while they aren't showing.
var last_seen: Board? = none

// Another puzzle has been opened, or another tab has marked this one. A remark or a hint may not be
// true of those marks.
task follow_outside_change {
  restart on @board

  if @last_seen != @board {
    @last_seen = @board
    message.report(:outside_change)
  }
}

pub fn save(changed: Board) {
  @last_seen = changed
  notebook.save(address.case, changed)
}
