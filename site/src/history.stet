// Each night's Undo and Redo, for as long as the page stays open.
import extra/undo { History }
import ./notebook { Case }
import ./rules/board { Mark }

// Undo brings back the selection too, so that the player sees what changed.
pub data Snapshot { marks: List<Mark>, beat: Int }

// `marks` are the night's as this tab last left them, which is where the steps lead. They show when
// another tab has changed a night, even one that isn't open, which `last_seen` in game.stet can't.
data Trail { steps: History<Snapshot> = History<Snapshot>.new(), marks: List<Mark> = [] }

var trails = Map<Case, Trail>()

// The nights that another tab has changed since, where Undo or Redo would wipe out its marks.
live overtaken = @trails.keys().filter(case => @trails.get(case)?.marks != notebook.marks_for(case))

task follow_other_tabs {
  restart on @overtaken

  forget_overtaken()
}

fn forget_overtaken() {
  for case in copy @overtaken { _ = @trails.swap_remove(case) }
}

pub fn can_undo(case: Case) -> Bool { @trails.get(case) is some(trail) and trail.steps.can_undo() }
pub fn can_redo(case: Case) -> Bool { @trails.get(case) is some(trail) and trail.steps.can_redo() }

// The caller saves `after` in the notebook.
pub fn record(case: Case, before: Snapshot, after: [Mark]) {
  edit trail = @trails.get_or_insert(case, Trail {})
  trail.steps.record(before)
  trail.marks = after
}

pub type Direction = back | forward

// What Undo or Redo leads to from `now`, which the caller saves in the notebook.
pub fn step(case: Case, direction: Direction, now: Snapshot) -> Snapshot? {
  // Word of another tab's move may still be on its way.
  notebook.read_again(case.weather)
  forget_overtaken()

  if edit @trails.get(case) is some(trail) {
    // A step swaps the snapshot that it's given for the one that it leads to.
    var reached = copy now
    has_moved = match direction {
      :back => trail.steps.undo(edit reached)
      :forward => trail.steps.redo(edit reached)
    }

    trail.marks = reached.marks
    if has_moved { return reached }
  }

  none
}
