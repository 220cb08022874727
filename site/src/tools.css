.tools { display: flex; gap: 0.5rem; }

/* A touch screen's buttons are larger, so a label may need two lines for its row to fit. */
.tools > button { flex: auto; padding: 0 0.375rem; line-height: 1.1; white-space: normal; }

button[aria-pressed="true"] { color: var(--ink); background: var(--gold); }
