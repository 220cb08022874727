import widgets/dialog
import widgets/shortcuts
import ./strips { Sign }
import ./tools

pub view Help(on.close) {
  <dialog.Dialog class="help" aria-labelledby="help-title" on.close={on.close()}>
    <h2 id="help-title" tabindex="-1" autofocus>"How to play"</h2>
    <p>
      "Number every footstep between the two muddy prints. The creature moved one square at a time, "
      "straight or diagonally, and never stood on a square twice. It kept off the furniture, and "
      "went straight through doorways."
    </p>

    <h3>"Reading a glass"</h3>
    <p>
      "Each strip compares a footstep with the one before, by straight-line distance. Walls make no difference."
    </p>
    <div class="legend">
      <Diagram/>
      <ul>
        <li>
          <Sign reading={:stronger}/><span><b>"Stronger"</b> " is nearer, inside the circle."</span>
        </li>
        <li><Sign reading={:fainter}/><span><b>"Fainter"</b> " is farther, outside it."</span></li>
        <li>
          <Sign reading={:equal}/>
          <span>
            <b>"Equal"</b>
            " is exactly on it. The squared distance is a whole number, here 5, so nothing is rounded."
          </span>
        </li>
      </ul>
    </div>

    <h3>"When you have a choice"</h3>
    <p>
      "Select any beat on the strips to shade its moves. If several squares are shaded, pencil them "
      "in and look at the next beat, or work back from the last print. A right click pencils one "
      "square. There's only one walk, and you never have to guess."
    </p>
    <p>
      <b>"Ink"</b>
      ", or the key I, numbers every beat that's down to one pencil mark. It trusts your marks, and "
      "doesn't count those that a number hides."
    </p>

    <h3>"Stormy nights"</h3>
    <p>
      "On a stormy night the shading gets stuck. The creature never revisits a square, so two ideas "
      "let you rub out pencil marks yourself. Neither counts marks that a number hides."
    </p>
    <div class="legend">
      <PairDiagram/>
      <p>
        <b>"A pair."</b>
        " Two beats are each penciled on the same two squares, and no others, so no third beat can "
        "be on either. Here 4 and 6 leave no room for 8."
      </p>
    </div>
    <div class="legend">
      <TurnDiagram/>
      <p>
        <b>"No turning back."</b>
        " A beat lies between two marked beats. If one of its squares has just one agreeing move in "
        "and one out, and both join it to the same square, the beat can't be there. Here the lower 6 "
        "would put 5 and 7 together."
      </p>
    </div>

    <details>
      <summary>"Keys"</summary>
      <p>"On the plan, the arrows move, Enter numbers a square, and Shift+Enter pencils it."</p>
      <shortcuts.Sheet commands={tools.commands}/>
    </details>
    <footer><button class="primary" on.click={on.close()}>"Got it"</button></footer>
  </dialog.Dialog>
}

// A glass, and a footstep two squares right of it and one up, with the squares that could be next.
view Diagram() {
  <svg viewBox="0 0 160 120" role="img" aria-label="A circle around a glass, through a footstep">
    <rect class="floor" width="160" height="120" rx="6"/>
    <path class="grid" d="M40 0v120M80 0v120M120 0v120M0 40h160M0 80h160"/>
    <circle class="reach" cx="20" cy="100" r={40.0 * 5.0.sqrt()}/>
    <circle class="water" cx="20" cy="100" r="12"/>
    <circle class="footstep" cx="100" cy="60" r="11"/>
    <path class="near" d="M60 53l7 13h-14zM60 93l7 13h-14zM100 93l7 13h-14z"/>
    <path class="far" d="M100 27l7-13h-14zM140 27l7-13h-14zM140 67l7-13h-14zM140 107l7-13h-14z"/>
    <path class="far" d="M53 17h14M53 23h14"/>
  </svg>
}

view PairDiagram() {
  <Floor label="4 and 6 are penciled on the same two squares, so 8 is crossed out on one of them">
    <Pencil number={4} x={18} y={78}/>
    <Pencil number={6} x={42} y={78}/>
    <Pencil number={4} x={78} y={78}/>
    <Pencil number={6} x={102} y={78}/>
    <Pencil number={8} x={90} y={101} is_ruled_out={true}/>
    <Pencil number={8} x={150} y={30}/>
  </Floor>
}

view TurnDiagram() {
  <Floor label="A 6 is crossed out, since its only moves are from and to a square with 5 and 7 on it">
    <Pencil number={5} x={30} y={30}/>
    <Pencil number={6} x={90} y={30}/>
    <Pencil number={7} x={150} y={30}/>
    <Pencil number={6} x={26} y={90} is_ruled_out={true}/>
    <Pencil number={5} x={94} y={78}/>
    <Pencil number={7} x={94} y={102}/>
    <path class="arrow" d="M46 30h28l-6-5m6 5l-6 5M106 30h28l-6-5m6 5l-6 5"/>
    <path class="arrow" d="M78 79H42l6-5m-6 5l6 5M42 101h36l-6-5m6 5l-6 5"/>
  </Floor>
}

// Six squares, with the two at the bottom left picked out as a hint does it.
view Floor(label: Str, children: view()) {
  <svg viewBox="0 0 180 120" role="img" aria-label={label}>
    <rect class="floor" width="180" height="120" rx="6"/>
    <path class="grid" d="M60 0v120M120 0v120M0 60h180"/>
    for x in [3, 63] {
      <rect class="picked-out" x={x} y="63" width="54" height="54" rx="7"/>
    }
    children()
  </svg>
}

view Pencil(number: Int, x: Int, y: Int, is_ruled_out: Bool = false) {
  <g class="pencil" transform="translate({x} {y})">
    <circle r="11"/>
    if is_ruled_out { <path class="cross" d="M-10-10L10 10M10-10L-10 10"/> }
    <text y="5">"{number}"</text>
  </g>
}
