header {
  display: flex;
  flex-wrap: wrap;
  align-items: center;
  gap: 0.4rem 1.25rem;
  margin-bottom: 0.4rem;
}

h1 { margin: 0 auto 0 0; font-size: 1.7rem; }

.nights, .night, .extras { display: flex; align-items: center; }
.night { gap: 0.35rem; justify-content: center; min-width: 5.25rem; white-space: nowrap; }
.night :global(svg) { color: var(--gold); }

.weather { display: flex; align-items: center; gap: 0.4rem; margin-right: 0.75rem; align-self: stretch; cursor: pointer; }
.weather input { margin: 0; }

.tally {
  min-width: 1.1rem;
  font-size: 0.7rem;
  line-height: 1.1rem;
  color: var(--ink);
  background: var(--gold);
  border-radius: 1rem;
}

/* The counts, the paw and the switch mustn't make the header wrap, which would push the tools out of view. */
@media (max-width: 72rem), (max-height: 40rem) {
  header { justify-content: space-between; column-gap: 0; }
  h1 { padding-left: 0.35rem; font-size: 1.35rem; }
  .segmented button { position: relative; padding-inline: 0.45rem; font-size: 0.8rem; }
  .tally { position: absolute; top: -0.55rem; right: 0; padding-inline: 0.2rem; line-height: 0.85rem; }
  .nights :global(button) { width: 2rem; min-width: 0; }
  .night { min-width: 0; }
  .weather { gap: 0.25rem; margin-right: 0.25rem; }
  /* It's still the switch's name. */
  .word { position: absolute; width: 1px; height: 1px; overflow: hidden; clip-path: inset(50%); }
}

@media (width < 48rem) {
  h1 { font-size: 0.9rem; }
  .moon { display: none; }
}

@media (width < 40rem) {
  h1 { order: -2; width: calc(100% - 9.75rem); font-size: min(1.35rem, 5.3vw); }
  .extras { order: -1; }
}
