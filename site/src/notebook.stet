// What the browser keeps between visits.
import json { Json }
import storage
import ./rules/board { Mark }
import ./rules/generator { Night }
import ./rules/levels { Level }

// One night in one house, which is enough to make its puzzle again.
pub data Case { level: Level, night: Night }
pub Case is Json

data Entry { case: Case, marks: List<Mark>, is_solved: Bool }
Entry is Json

// The entry that was changed most recently is last.
data Notebook { entries: List<Entry> = [] }
Notebook is Json

live notebook = storage.slot("notebook", Notebook {})

pub fn marks_for(case: Case) -> List<Mark> {
  @notebook.value.entries.first_where(entry => entry.case == case)?.marks else []
}

pub fn save(case: Case, marks: List<Mark>, is_solved: Bool) {
  @notebook.change(it => {
    it.entries.retain(entry => entry.case != case)
    it.entries.push(Entry { case, marks, is_solved })
  })
}
