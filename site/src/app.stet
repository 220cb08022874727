import widgets/shortcuts
import widgets/tooltips
import ./panel { Panel }
import ./plan { Plan }
import ./strips { Strips }
import ./tools { Tools }

view Page() {
  var keys = shortcuts.Listener()

  <div
    class="page dark"
    on.keydown={if @keys.press(event, tools.commands) is some(action) { tools.run(action) }}
  >
    <header>
      <h1>"Ripples in the Glasses"</h1>
    </header>
    <main>
      <Plan/>
      <Strips/>
      <aside><Panel/><Tools/></aside>
    </main>
    <tooltips.Tooltips/>
  </div>
}
