.finale { display: grid; gap: 0.6rem; }

h2 { font-size: 1.35rem; color: var(--gold); }
