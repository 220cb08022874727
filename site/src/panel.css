.panel { display: grid; gap: 0.75rem; padding: 0; }

header { display: flex; align-items: center; justify-content: space-between; height: 2.25rem; }

.caption { padding-right: 1.5rem; line-height: 1.2; text-align: end; }

h2 { margin: 0; font-size: 1.6rem; color: var(--gold); }
h2 small { font-size: 1rem; font-weight: normal; }

.readings { display: grid; gap: 0.35rem; margin: 0; padding: 0; }
.readings li { display: flex; align-items: center; gap: 0.5rem; margin: 0; }

.distances { margin-left: auto; font-variant-numeric: tabular-nums; }
.verdict { display: flex; width: 1rem; }

[role="status"] { min-height: 3lh; max-height: var(--status-height); overflow-y: auto; }

/* On a phone, the buttons and the status come first, so that they're in view with the plan. */
@media (max-width: 52rem), (max-height: 40rem) {
  .panel { order: 1; }
  [role="status"] { order: -1; min-height: 2lh; max-height: none; }
}

/* Beside the ending, there's room for a word about the link only in place of the readings. */
.panel:has(.with-ending) { order: 0; }
.panel:has(.with-ending) > :not(.with-ending) { display: none; }
