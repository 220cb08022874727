import ./board { Board, Mark }
import ./clues { fits }
import ./deduction { conclusion, solution }
import ./shading { is_in_keeping }
import ./square { Square }

pub type Hint = mistake(beat: Int) | step(beat: Int, mark: Mark)

pub fn Hint.beat(self) -> Int {
  match self {
    :mistake(beat) | :step(beat, _) => beat
  }
}

// The earliest wrong mark, or else the easiest conclusion that the marks allow. It's none for a
// board that's solved.
pub fn hint(board: Board, patience: Int) -> Hint? {
  // A hint never blames a mark that's right, or suggests one that's wrong.
  claim every walk: List<Square> {
    if fits(board.clues, walk) {
      match result {
        some(:mistake(beat)) => 0 <= beat < walk.size and not board.marks[beat].allows(walk[beat])
        some(:step(beat, mark)) => 0 <= beat < walk.size and mark.allows(walk[beat])
        none => true
      }
    }
  }

  answer = try solution(board.clues, patience)
  for beat, mark in board.marks {
    if not mark.allows(answer[beat]) { return :mistake(beat) }
  }

  prove is_in_keeping(board, answer)
  for few in 1..=patience {
    for beat in 0..board.beats() {
      if conclusion(board, beat, few) is some(mark) { return :step(beat, mark) }
    }
  }

  none
}
