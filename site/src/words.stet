// The sentences that describe a link, a beat, a square or the end of the walk.
import ./notebook { Case }
import ./picture/glasses { Tint }
import ./rules/board { Board }
import ./rules/faults { is_all_hidden, is_contradicted, is_faulty, numbered_move }
import ./rules/hints { Hint }
import ./rules/ideas { Idea }
import ./rules/requests { Request, request }
import ./rules/shading { shaded }
import ./rules/square { Square }

// `parts` are the names of those that weren't understood.
pub fn misread_link(opened: Case, parts: [Text]) -> Text? {
  if parts.is_empty() { return none }
  verb = if parts.size == 1 { "wasn't" } else { "weren't" }
  night = if opened.weather == :storm or parts.has("weather") {
    "{opened.weather.adjective} night"
  } else {
    "night"
  }

  "The link's {joined(parts)} {verb} understood, so this is the {opened.level.name}'s {night} {opened.night}."
}

pub fn summary(board: Board, beat: Int) -> Text {
  if fault(board, beat) is some(text) { return text }
  if fault(board, beat + 1) is some(text) { return text }
  if board.clues.prints[beat] is some(print) {
    return "This footstep left a muddy print on {print.name()}."
  }

  // Such marks leave the beats beside them no square, and nothing on the plan shows why.
  for near in [beat, beat - 1, beat + 1] {
    if 0 <= near < board.beats() and is_all_hidden(board, near) {
      return "Footstep {near + 1}'s pencil marks are all hidden under other numbers, so a mark is wrong."
    }
  }

  squares = shaded(board, beat)
  match squares.size {
    0 => "No square agrees with the glasses and your marks, so a mark is wrong."
    1 => "Only {listed(squares)} agrees with the glasses and your marks."
    2..=6 => "{listed(squares)} agree with the glasses and your marks."
    else => "{squares.size} squares agree with the glasses and your marks."
  }
}

fn fault(board: Board, beat: Int) -> Text? {
  move = try numbered_move(board, beat)
  if not is_faulty(board, beat) { return none }

  step = "step from {beat} to {beat + 1}"
  if not move.from.touches(move.to) {
    return "The {step} is too long. It moves one square at a time."
  }

  if not board.clues.house.can_step(move.from, move.to) {
    return "The {step} hits a wall. It goes straight through a doorway."
  }

  var objectors = List<Text>()
  for glass in 0..board.clues.glasses.size {
    if is_contradicted(board, glass, beat) { objectors.push(Tint.all[glass].name) }
  }

  "The {step} disagrees with the {joined(objectors)} {if objectors.size == 1 { "glass" } else { "glasses" }}."
}

pub fn advice(board: Board, hint: Hint) -> Text {
  footstep = "Footstep {hint.beat() + 1}"
  match hint {
    :step(_, :penciled(squares)) => {
      order = pencil_order(board, request(board, hint))
      "{footstep} is on one of {listed(squares)}. {order}, and look at the beats beside it."
    }
    :step(_, :numbered(square)) => "{footstep} can only be on {square.name()}."
    :step(_, :blank) => panic("a conclusion is never blank")
    :idea(_, idea) => explain(idea, request(board, hint))
    :mistake(beat) => if board.footstep(beat) is some(square) {
      "{footstep} wasn't on {square.name()}."
    } else {
      "{footstep} wasn't on any of the squares that you've penciled for it."
    }
  }
}

// The pencil rubs out a mark that's already there, so asking for those again would lose them.
fn pencil_order(board: Board, asked: Request) -> Text {
  if board.marks[asked.beat] is :blank { return "Pencil those in" }
  "Rub out its {marks_phrase(asked.squares)}"
}

fn explain(idea: Idea, asked: Request) -> Text {
  (beat, marks) = (asked.beat, marks_phrase(asked.squares))
  match idea {
    :pair(pair) => "A pair: footsteps {pair.earlier + 1} and {pair.later + 1} take up "
      + "{listed([pair.one, pair.other])} between them. Rub out footstep {beat + 1}'s {marks}."
    :turn(square, back) => "No turning back: footstep {beat + 1} on {square.name()} would put both "
      + "{beat} and {beat + 2} on {back.name()}. Rub out footstep {beat + 1}'s {marks}."
  }
}

// As in "pencil marks on A1 and B2".
fn marks_phrase(squares: [Square]) -> Text {
  "pencil {if squares.size == 1 { "mark" } else { "marks" }} on {listed(squares)}"
}

pub fn ending(solved: Board) -> Text {
  walk = solved.footsteps()
  rooms = solved.clues.house.rooms.filter(room => walk.any(square => room.area.has(square)))
  last = rooms.first_where(room => room.area.has(walk[walk.size - 1]))
    else panic("every square is in a room")
  "It took {walk.size} steps through {rooms.size} rooms, and fell asleep in the {last.name.lower_ascii()}."
}

// What a screen reader says of a square.
pub fn describe(board: Board, beat: Int, square: Square) -> Text {
  house = board.clues.house
  var parts: List<Text> = [square.name()]
  for room in house.rooms {
    if room.area.has(square) { parts.push(room.name) }
  }

  for door in house.doorways {
    if door.from == square { parts.push("doorway to {door.to.name()}") }
    if door.to == square { parts.push("doorway to {door.from.name()}") }
  }

  for piece in house.furniture {
    if piece.area.has(square) { parts.push(piece.kind.name) }
  }

  for index, glass in board.clues.glasses {
    if glass.square == square { parts.push("{Tint.all[index].name} glass") }
  }

  if board.beat_at(square) is some(numbered) { parts.push("footstep {numbered + 1}") }
  for penciled in board.penciled_at(square) { parts.push("maybe {penciled + 1}") }
  has_shading = not board.is_printed(beat) and not board.is_solved()
  if has_shading and shaded(board, beat).has(square) { parts.push("shaded") }
  parts.join(", ")
}

// What a screen reader says of a beat's mark. Its squares go row by row, as the shaded ones do.
pub fn describe_mark(board: Board, beat: Int) -> Text? {
  match try board.marks.get(beat) {
    :blank => none
    :penciled(squares) => "penciled on {listed(squares.sorted_by(square => (square.y, square.x)))}"
    :numbered(square) if board.is_printed(beat) => "print on {square.name()}"
    :numbered(square) => "numbered on {square.name()}"
  }
}

fn listed(squares: [Square]) -> Text { joined(squares.map(square => square.name())) }

// As in "A1, B2 and C3".
fn joined(words: [Text]) -> Text {
  if words.size < 2 { return words.join("") }
  "{words[..words.size - 1].join(", ")} and {words[words.size - 1]}"
}
