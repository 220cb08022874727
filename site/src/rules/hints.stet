import ./board { Board, Mark, accepts, is_numbered_as }
import ./clues { fits }
import ./deduction { conclusion, solution }
import ./ideas { Idea, applies, comes_first, first_idea, rules_out }
import ./reasoning {
  Method, can_be_deduced, doubt, follows, is_exhausted, is_stuck, is_stuck_only_at_the_end,
}
import ./shading { is_in_keeping, may_stand }
import ./square { Square }

pub type Hint = mistake(beat: Int) | step(beat: Int, mark: Mark) | idea(beat: Int, idea: Idea)

pub fn Hint.beat(self) -> Int {
  match self {
    :mistake(beat) | :step(beat, _) | :idea(beat, _) => beat
  }
}

// The earliest wrong mark, or else the easiest conclusion that the marks allow, or else an idea.
// It's none for a board that's solved.
pub fn hint(board: Board, method: Method) -> Hint? {
  // A hint never blames a mark that's right, or suggests one that's wrong.
  claim every walk: List<Square> {
    if fits(board.clues, walk) {
      match result {
        some(:mistake(beat)) => 0 <= beat < walk.size and not board.marks[beat].allows(walk[beat])
        some(:step(beat, mark)) => 0 <= beat < walk.size and mark.allows(walk[beat])
        some(:idea(beat, idea)) =>
          0 <= beat < walk.size and not rules_out(board, beat, idea, walk[beat])
        none => true
      }
    }
  }

  // In a puzzle, there's a hint until the board is solved. It's the earliest wrong mark if there is
  // one, and otherwise a mark that follows from the shading. An idea comes only when there's none.
  claim every walk: List<Square> {
    if method.patience >= 1
        and fits(board.clues, walk)
        and can_be_deduced(board.clues, walk, method) {
      match result {
        some(:mistake(beat)) => every earlier in 0..beat {
          board.marks[earlier].allows(walk[earlier])
        }
        some(:step(beat, mark)) =>
          is_in_keeping(board, walk) and follows(board, beat, mark, method.patience)
        some(:idea(_, _)) => is_in_keeping(board, walk) and is_stuck(board, method.patience)
        none => is_numbered_as(board, walk)
      }
    }
  }

  claim if board.is_solved() { result is none }

  // The player can always do as it says, and a step always tells them something new.
  claim match result {
    some(:mistake(beat)) => accepts(board, beat, :blank) and board.marks[beat] != :blank
    some(:step(beat, mark)) => accepts(board, beat, mark)
      and doubt(mark, method.patience) < doubt(board.marks[beat], method.patience)
    some(:idea(beat, idea)) => applies(board, beat, idea)
    none => true
  }

  // A step that narrows pencil marks rules out one that the player can see.
  claim if result is some(:step(beat, :penciled(left))) and board.marks[beat] is :penciled(_) {
    any square: Square { may_stand(board, beat, square) and not left.has(square) }
  }

  // A calm night has no ideas. On a stormy one, the hint gives the first.
  claim if result is some(:idea(beat, idea)) { method.has_ideas and comes_first(board, beat, idea) }

  claim terminates
  claim never panics

  answer = try solution(board.clues, method)
  for beat, mark in board.marks {
    if not mark.allows(answer[beat]) { return :mistake(beat) }
  }

  prove is_in_keeping(board, answer)
  for tried in 0..method.patience {
    invariant tried == 0 or is_stuck(board, tried)

    few = tried + 1
    for beat in 0..board.beats() {
      invariant every done in 0..beat { is_exhausted(board, done, few) }

      if conclusion(board, beat, few) is some(mark) { return :step(beat, mark) }
    }
  }

  if method.has_ideas and first_idea(board) is some((beat, idea)) { return :idea(beat, idea) }

  proof if method.patience >= 1 { is_stuck_only_at_the_end(board, answer, method) }
  none
}
