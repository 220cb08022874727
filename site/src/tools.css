.tools { display: flex; gap: 0.5rem; }
.tools > button { flex: auto; }

button[aria-pressed="true"] { color: var(--ink); background: var(--gold); }
