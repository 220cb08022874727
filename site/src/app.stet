import ./plan { Plan }

view Page() {
  <main class="dark">
    <h1>"Ripples in the Glasses"</h1>
    <Plan/>
  </main>
}
