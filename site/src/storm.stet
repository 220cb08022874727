// The weather around the house. It's behind everything else, so no rain crosses a mark.
pub view Storm() {
  <div class="storm" aria-hidden="true">
    <div class="rain far"></div>
    <div class="clouds"></div>
    <div class="rain near"></div>
  </div>
}
