import widgets/shortcuts
import widgets/tooltips
import ./finale { Finale }
import ./game
import ./masthead { Masthead }
import ./panel { Panel }
import ./plan { Plan }
import ./strips { Strips }
import ./tools { Tools }

view Page() {
  var keys = shortcuts.Listener()

  <div
    class="page dark"
    on.keydown={if @keys.press(event, tools.commands) is some(action) { tools.run(action) }}
  >
    <Masthead></Masthead>
    <main>
      <Plan/>
      <Strips/>
      <aside>
        <Panel/>if game.is_solved { <Finale/> } else { <Tools/> }
      </aside>
    </main>
    <tooltips.Tooltips/>
  </div>
}
