// The sentences that describe a beat.
import ./picture/glasses { Tint }
import ./rules/board { Board }
import ./rules/faults { is_contradicted, is_faulty, numbered_move }
import ./rules/shading { shaded }
import ./rules/square { Square }

pub fn summary(board: Board, beat: Int) -> Text {
  if fault(board, beat) is some(text) { return text }
  if fault(board, beat + 1) is some(text) { return text }
  if board.clues.prints[beat] is some(print) {
    return "This footstep left a muddy print on {print.name()}."
  }

  squares = shaded(board, beat)
  match squares.size {
    0 => "No square agrees with every glass, so one of your marks is wrong."
    1 => "Only {listed(squares)} agrees with every glass."
    2..=6 => "{listed(squares)} agree with every glass."
    else => "{squares.size} squares agree with every glass."
  }
}

fn fault(board: Board, beat: Int) -> Text? {
  move = try numbered_move(board, beat)
  if not is_faulty(board, beat) { return none }

  step = "step from {beat} to {beat + 1}"
  if not move.from.touches(move.to) {
    return "The {step} is too long. It moves one square at a time."
  }

  if not board.clues.house.can_step(move.from, move.to) {
    return "The {step} hits a wall. It goes straight through a doorway."
  }

  var objectors = List<Text>()
  for glass in 0..board.clues.glasses.size {
    if is_contradicted(board, glass, beat) { objectors.push(Tint.all[glass].name) }
  }

  "The {step} disagrees with the {joined(objectors)} {if objectors.size == 1 { "glass" } else { "glasses" }}."
}

pub fn listed(squares: [Square]) -> Text { joined(squares.map(square => square.name())) }

// As in "A1, B2 and C3".
fn joined(words: [Text]) -> Text {
  if words.size < 2 { return words.join("") }
  "{words[..words.size - 1].join(", ")} and {words[words.size - 1]}"
}
