// What the browser keeps between visits.
import json { Json }
import storage
import ./rules/board { Board, Mark }
import ./rules/generator { Night }
import ./rules/levels { Level }

// One night in one house, which is enough to make its puzzle again.
pub data Case { level: Level, night: Night }
pub Case is Json

pub fn Case.later(self, nights: Int) -> Case? {
  Case { ..self, night: try Night.of(@night + nights) }
}

data Entry { case: Case, marks: List<Mark>, is_solved: Bool }
Entry is Json

// The entry that was changed most recently is last.
data Notebook { entries: List<Entry> = [] }
Notebook is Json

// How many times another tab has written in the notebook.
pub var outside_changes = 0

live notebook = storage.slot("notebook", Notebook {}, on.outside_change: @outside_changes += 1)

pub fn marks_for(case: Case) -> List<Mark> {
  @notebook.value.entries.first_where(entry => entry.case == case)?.marks else []
}

pub fn latest() -> Case? { @notebook.value.entries.last()?.case }

pub fn solved_nights(level: Level) -> List<Night> {
  @notebook.value.entries
    .filter(entry => entry.is_solved and entry.case.level == level)
    .map(entry => entry.case.night)
}

pub fn first_unsolved(level: Level) -> Case {
  solved = solved_nights(level)
  var case = Case { level, night: 1 }
  while solved.has(case.night) and case.later(1) is some(next) { case = next }
  case
}

pub fn save(case: Case, board: Board) {
  changed = Entry { case, marks: board.marks, is_solved: board.is_solved() }
  @notebook.change(it => {
    it.entries.retain(entry => entry.case != case)
    it.entries.push(changed)
  })
}
