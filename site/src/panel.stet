// What there is to say about the selected beat.
import icons { Icon }
import widgets/tabs
import ./cursor
import ./game
import ./marking
import ./message
import ./picture/glasses { Tint }
import ./rules/clues { Glass }
import ./rules/shading { Move }
import ./selection
import ./strips { GlassBadge, Sign }
import ./words { summary }

// The move whose distances are shown: to the square that's pointed at if it could have this beat's
// number, and otherwise to the one that does.
fn measured_move() -> Move? {
  from = try game.board.footstep(selection.beat - 1)
  if marking.can_mark and cursor.square is some(to) and game.board.is_free(selection.beat, to) {
    return Move { from, to }
  }

  Move { from, to: try game.board.footstep(selection.beat) }
}

pub view Panel() {
  live move = measured_move()

  <tabs.Panel id="beats" class="panel">
    <header>
      <h2>"Footstep {selection.beat + 1} " <small>"of {game.board.beats()}"</small></h2>
      if @move is some(move) {
        <small class="caption">"{move.from.name()} → {move.to.name()}" <br/> "distance²"</small>
      }
    </header>
    <ul class="readings">
      for index, glass in game.clues.glasses key index {
        <li>
          <Reading glass={glass} tint={Tint.all[index]}/>
          if @move is some(move) { <Distances glass={glass} move={move}/> }
        </li>
      }
    </ul>
    // A solved plan has its ending, and no other sentence but a word about the link.
    if not game.is_solved or message.showing?.kind is some(:link) {
      <p role="status" class.with-ending={game.is_solved}>
        {message.showing?.text else summary(game.board, selection.beat)}
      </p>
    }
  </tabs.Panel>
}

view Reading(glass: Glass, tint: Tint) {
  <GlassBadge tint={tint}/>
  <span class="sr-only">{tint.title}</span>
  if glass.reading(selection.beat) is some(reading) {
    <Sign reading={reading}/>
    <span class="reading">{reading.name}</span>
  } else {
    <span class="reading muted">
      if selection.beat == 0 { "nothing to compare yet" } else { "missing" }
    </span>
  }
}

view Distances(glass: Glass, move: Move) {
  live agrees = glass.agrees(selection.beat, move.from, move.to)

  <span class="distances">
    "{glass.square.distance_squared(move.from)} → {glass.square.distance_squared(move.to)}"
  </span>
  <span class="verdict" class.success={@agrees} class.danger={not @agrees}>
    if glass.reading(selection.beat) is not none {
      <Icon name={if @agrees { icons.check } else { icons.x }}/>
      <span class="sr-only">
        if @agrees { "agrees" } else { "disagrees" }
      </span>
    }
  </span>
}
