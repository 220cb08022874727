// What there is to say about the selected beat.
import widgets/tabs
import ./game
import ./picture/glasses { Tint }
import ./strips { GlassBadge, Sign }
import ./words { summary }

pub view Panel() {
  <tabs.Panel id="beats" class="panel">
    <h2>"Footstep {game.beat + 1} " <small>"of {game.board.beats()}"</small></h2>
    <ul class="readings">
      for index in 0..game.clues.glasses.size { <Reading index={index}/> }
    </ul>
    <p role="status">{game.notice else summary(game.board, game.beat)}</p>
  </tabs.Panel>
}

view Reading(index: Int) {
  <li>
    <GlassBadge tint={Tint.all[index]}/>
    <span class="sr-only">{Tint.all[index].title}</span>
    if game.clues.glasses[index].reading(game.beat) is some(reading) {
      <Sign tremble={reading}/>
      <span>{reading.name}</span>
    } else {
      <span class="muted">
        if game.beat == 0 { "nothing to compare yet" } else { "missing" }
      </span>
    }
  </li>
}
