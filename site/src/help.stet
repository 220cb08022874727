import widgets/dialog
import widgets/shortcuts
import ./strips { Sign }
import ./tools

pub view Help(on.close) {
  <dialog.Dialog class="help" aria-labelledby="help-title" on.close={on.close()}>
    <h2 id="help-title" tabindex="-1" autofocus>"How to play"</h2>
    <p>
      "Number every footstep between the two muddy prints. The creature moved one square at a time, "
      "straight or diagonally, and never stood on a square twice. It kept off the furniture, and "
      "went straight through doorways."
    </p>

    <h3>"Reading a glass"</h3>
    <p>
      "Each strip compares a footstep with the one before, by straight-line distance. Walls make no difference."
    </p>
    <div class="legend">
      <Diagram/>
      <ul>
        <li>
          <Sign reading={:stronger}/><span><b>"Stronger"</b> " is nearer, inside the circle."</span>
        </li>
        <li><Sign reading={:fainter}/><span><b>"Fainter"</b> " is farther, outside it."</span></li>
        <li>
          <Sign reading={:equal}/>
          <span>
            <b>"Equal"</b>
            " is exactly on it. The squared distance is a whole number, here 5, so nothing is rounded."
          </span>
        </li>
      </ul>
    </div>

    <h3>"When you have a choice"</h3>
    <p>
      "Select any beat on the strips to shade its moves. If several squares are shaded, pencil them "
      "in and look at the next beat, or work back from the last print. A right click pencils one "
      "square. There's only one walk, and you never have to guess."
    </p>

    <details>
      <summary>"Keys"</summary>
      <p>"On the plan, the arrows move, Enter numbers a square, and Shift+Enter pencils it."</p>
      <shortcuts.Sheet commands={tools.commands}/>
    </details>
    <footer><button class="primary" on.click={on.close()}>"Got it"</button></footer>
  </dialog.Dialog>
}

// A glass, and a footstep two squares right of it and one up, with the squares that could be next.
view Diagram() {
  <svg viewBox="0 0 160 120" role="img" aria-label="A circle around a glass, through a footstep">
    <rect class="floor" width="160" height="120" rx="6"/>
    <path class="grid" d="M40 0v120M80 0v120M120 0v120M0 40h160M0 80h160"/>
    <circle class="reach" cx="20" cy="100" r={40.0 * 5.0.sqrt()}/>
    <circle class="water" cx="20" cy="100" r="12"/>
    <circle class="footstep" cx="100" cy="60" r="11"/>
    <path class="near" d="M60 53l7 13h-14zM60 93l7 13h-14zM100 93l7 13h-14z"/>
    <path class="far" d="M100 27l7-13h-14zM140 27l7-13h-14zM140 67l7-13h-14zM140 107l7-13h-14z"/>
    <path class="far" d="M53 17h14M53 23h14"/>
  </svg>
}
