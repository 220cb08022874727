// The glasses' strips. Each beat is a tab, which runs down through all of them.
import browser
import icons { Icon }
import widgets/tabs
import ./address
import ./game
import ./message
import ./picture/glasses { Tint }
import ./replay
import ./rules/clues { Glass, Tremble, tremble }
import ./rules/faults { is_contradicted, is_faulty, numbered_move }
import ./selection
import ./words { describe_mark }

pub view Strips() {
  var width = 0

  // The strips are wider than a phone, and the selection moves by itself.
  task follow_beat {
    restart on selection.beat, address.case, @width

    await next_draw()
    center_on(document.element("div#beats"), selection.beat, game.board.beats())
  }

  // The arrow keys go from the tab that has the focus, which also gets a frame. So while the focus
  // is on the strips, it's kept on the selected beat.
  action focus_selected_beat() {
    restart if running

    await next_draw()
    if document.query_selector("#beats:focus-within [aria-selected=true]") is some(selected) {
      selected.focus(prevent_scroll: true)
    }
  }

  task focus_follows_beat {
    restart on selection.beat

    focus_selected_beat()
  }

  fn follow_size(strips: HTMLElement) {
    ResizeObserver(_ => @width = strips.client_width).observe(strips)
  }

  <section class="strips" aria-label="The glasses' strips" on.mount={follow_size(element)}>
    <div class="names" aria-hidden="true">
      <span class="number">"Beat"</span>
      for index in 0..game.clues.glasses.size {
        <span class="name"><GlassBadge tint={Tint.all[index]}/></span>
      }
    </div>
    // on.select misses some presses. A right click, or a press that slides off a beat, gives that
    // beat the focus without selecting it. And a press on the selected beat is still an action.
    <tabs.Tabs
      id="beats"
      class="beats"
      aria-label="Beats"
      items={List.filled_by(game.board.beats(), beat => beat)}
      selected={selection.beat}
      on.select={selection.select(value)}
      on.focusin={focus_selected_beat()}
      on.pointerup={message.report(:other_action)}
    >
      view label(beat) { <Column beat={beat}/> }
    </tabs.Tabs>
  </section>
}

// Only the strips scroll, so that the plan stays under the player's finger.
fn center_on(strips: HTMLElement, beat: Int, beats: Int) {
  middle = F64(strips.scroll_width) * (F64(beat) + 0.5) / F64(beats)
  strips.scroll_left = middle - F64(strips.client_width) / 2.0
}

view Column(beat: Int) {
  <span
    class="number"
    class.numbered={game.board.footstep(beat) is not none}
    class.penciled={game.board.marks.get(beat) is some(:penciled(_))}
    class.faulty={is_faulty(game.board, beat)}
    class.printed={game.board.is_printed(beat)}
  >
    "{beat + 1}"
  </span>
  for index in 0..game.clues.glasses.size { <Cell index={index} beat={beat}/> }
  if describe_mark(game.board, beat) is some(mark) { <span class="sr-only">{mark}</span> }
}

view Cell(index: Int, beat: Int) {
  glass = game.clues.glasses.get(index) else return
  tint = Tint.all[index]

  <span
    class="cell"
    class.missing={is_missing(glass, beat)}
    class.torn-before={is_missing(glass, beat - 1)}
    class.torn-after={is_missing(glass, beat + 1)}
    class.contradicted={is_contradicted(game.board, index, beat)}
    style.--tint={tint.color}
  >
    if glass.reading(beat) is some(reading) {
      <Sign reading={reading}/>
      <span class="sr-only">"{tint.title} {reading.name}"</span>
    } else if recovered(glass, beat) is some(reading) {
      <Sign reading={reading}/>
      <span class="sr-only">"{tint.title} would have been {reading.name}"</span>
    }
  </span>
}

// Once the walk is solved, the gaps fill in as the replay passes them.
fn recovered(glass: Glass, beat: Int) -> Tremble? {
  if not game.is_solved or (replay.play.running and beat > selection.beat) { return none }
  move = try numbered_move(game.board, beat)
  tremble(glass.square, move.from, move.to)
}

// The first beat has no reading, but that's not a gap in the strip.
fn is_missing(glass: Glass, beat: Int) -> Bool {
  0 < beat < glass.strip.size and glass.reading(beat) is none
}

pub view Sign(reading: Tremble) {
  <Icon
    class="sign {reading.name}"
    name={if reading == :equal { icons.equal } else { icons.triangle }}
  />
}

pub view GlassBadge(tint: Tint) {
  <span class="glass" style.--tint={tint.color} aria-hidden="true">{tint.initial()}</span>
}
