// Which of a square's pencil marks there's room to show.
import ./board { Board }
import ./square { Square }

// A square has this many places to write in. If they aren't enough, the last is for a count.
const places = 9

pub data ShownMarks { beats: List<Int>, left_out: Int }

pub fn shown_marks(board: Board, square: Square, selected: Int) -> ShownMarks {
  spec all = board.penciled_at(square)
  claim if all.size <= 9 { result.beats == all } else { result.beats.size == 8 }
  claim result.beats.size + result.left_out == all.size
  claim every beat in result.beats { all.has(beat) }
  claim every at in 1..result.beats.size { result.beats[at - 1] < result.beats[at] }

  // A mark that's left out is farther from the selected beat than any that's shown, or as far and
  // later.
  claim every out in all {
    result.beats.has(out) or every shown in result.beats {
      (near, far) = ((shown - selected).abs(), (out - selected).abs())
      near < far or (near == far and shown < out)
    }
  }

  // The player can always see the mark that the pencil would rub out.
  claim if all.has(selected) { result.beats.has(selected) }

  beats = board.penciled_at(square)
  room = if beats.size <= places { beats.size } else { places - 1 }

  // The nearest marks are a run, which slides up while it gains a nearer one than it loses.
  var first = 0
  while first + room < beats.size and beats[first + room] - selected < selected - beats[first] {
    first += 1
  }

  ShownMarks { beats: beats[first..first + room], left_out: beats.size - room }
}
