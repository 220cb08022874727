import ./panel { Panel }
import ./plan { Plan }
import ./strips { Strips }

view Page() {
  <div class="page dark">
    <header>
      <h1>"Ripples in the Glasses"</h1>
    </header>
    <main>
      <Plan/>
      <Strips/>
      <aside><Panel/></aside>
    </main>
  </div>
}
