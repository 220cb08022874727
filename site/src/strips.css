.strips {
  --row: 1.7rem;
  --row-gap: 0.3rem;
  grid-area: strips;
  display: flex;
  justify-content: center;
  gap: 0.5rem;
  min-width: 0;
}

.names,
.beats :global([role="tab"]) {
  display: grid;
  grid-auto-rows: var(--row);
  gap: var(--row-gap);
  padding: 0.3rem 0 0.5rem;
}

.names { place-items: center; }

.beats {
  position: relative;
  flex-wrap: nowrap;
  gap: 0;
  overflow-x: auto;
  border: 0;
  box-shadow: none;
  scrollbar-width: thin;
}

.beats :global([role="tab"]) {
  position: relative;
  flex: 0 1 auto;
  align-items: stretch;
  grid-template-columns: 1fr;
  width: 4rem;
  min-width: 2rem;
  height: auto;
  margin: 0;
  border: 0;
  border-radius: 0.5rem;
  outline-offset: -2px;
}

.beats :global([role="tab"]:hover) { background: #ffffff12; }
.beats :global([role="tab"][aria-selected="true"]) { background: #ffc94d40; }

/* The frame is over the paper, which would hide the tab's own border. */
.beats :global([role="tab"][aria-selected="true"]::after) {
  content: "";
  position: absolute;
  inset: 0;
  height: auto;
  background: none;
  border: 2px solid var(--gold);
  border-radius: inherit;
}

.number {
  display: grid;
  place-items: center;
  place-self: center;
  min-width: 1.5rem;
  height: 1.5rem;
  font-size: 0.8rem;
  font-weight: 600;
  color: var(--muted-foreground);
  border-radius: 1rem;
}

.number.penciled { color: var(--chalk); outline: 1.5px dashed; outline-offset: -1.5px; }
.number.numbered { color: var(--ink); background: var(--chalk); }
.number.printed { background: var(--mud); }
.number.faulty { background: var(--alarm); }

.cell {
  --left: 0px;
  --right: 0px;
  display: grid;
  place-items: center;
  margin-inline: -0.5px;
  color: var(--ink);
  background: color-mix(in oklab, var(--tint) 55%, #f4efe0);
  clip-path: polygon(
    0 0, calc(100% - var(--right)) 0, 100% 22%, calc(100% - var(--right)) 45%, 100% 62%,
    calc(100% - var(--right)) 84%, 100% 100%, var(--left) 100%, 0 80%, var(--left) 58%, 0 36%,
    var(--left) 17%
  );
}

/* The cells overlap to hide their seams, but past the last beat that would bring a scrollbar. */
.beats :global([role="tab"]:last-child) .cell { margin-right: 0; }

.cell.contradicted { color: white; background: #c9362a; }
.cell.torn-before { --left: 4px; }
.cell.torn-after { --right: 4px; }

.cell.missing {
  color: var(--tint);
  background: radial-gradient(circle, #ffffff38 1.5px, transparent 2px);
  clip-path: none;
}

.cell.missing:has(.sign) { background: none; }

.sign { width: 0.95rem; height: 0.95rem; stroke-width: 2.5; }
.sign.stronger { fill: currentcolor; }
.sign.fainter { rotate: 180deg; }
.sign.equal { scale: 1.25; stroke-width: 3.5; }

.glass {
  display: inline-grid;
  flex: none;
  place-items: center;
  width: 1.5rem;
  height: 1.5rem;
  font-size: 0.75rem;
  font-weight: 700;
  line-height: 1;
  color: var(--ink);
  background: var(--tint);
  border: 1.5px solid #fffc;
  border-radius: 50%;
}

@media (max-width: 52rem), (max-height: 40rem) {
  .strips { --row: 1.375rem; --row-gap: 0.1875rem; }
  .number { min-width: var(--row); height: var(--row); }
  .names .glass { width: var(--row); height: var(--row); }
}

/* The look exempts just the selected tab from forced colors, and Chromium then mixes its colors with
   the last one's. So every tab is exempt, and is given the system's colors here. */
@media (forced-colors: active) {
  .beats :global([role="tab"]) { forced-color-adjust: none; outline-color: Highlight; }
  .beats :global([role="tab"][aria-selected]) { background: Canvas; }
  .beats :global([role="tab"][aria-selected="true"]::after) { border: 3px solid Highlight; }

  .beats :is(.number, .cell), .beats .cell.missing { color: CanvasText; background: none; }
  .beats :is(.number.numbered, .cell.contradicted) { color: Canvas; background: CanvasText; }

  /* There's no red to show a fault. */
  .number.faulty { border-radius: 0; }
}
