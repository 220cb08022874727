// What takes the place of the tools once the walk is solved.
import icons { Icon }
import ./address
import ./game
import ./marking
import ./replay
import ./tools { IconButton }
import ./words { ending }

pub view Finale() {
  <section class="finale" aria-label="Solved">
    <div role="status">
      <h2>"It was {game.creature.title}!"</h2>
      <p>"{game.creature.errand}. {ending(game.board)}"</p>
    </div>
    <div class="row">
      if address.case.later(1) is not none {
        <button class="primary" on.click={address.skip_nights(1)}>"Next night"</button>
      }
      <button on.click={if replay.play.running { replay.stop() } else { replay.play() }}>
        if replay.play.running {
          <Icon name={icons.square}/> "Stop"
        } else {
          <Icon name={icons.play}/> "Replay"
        }
      </button>
      <IconButton label="Start over" icon={icons.trash_2} on.click={marking.start_over()}/>
    </div>
  </section>
}
