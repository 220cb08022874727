.panel { display: grid; gap: 0.75rem; padding: 0; }

h2 { font-size: 1.6rem; color: var(--gold); }
h2 small { font-size: 1rem; font-weight: normal; }

.readings { display: grid; gap: 0.35rem; margin: 0; padding: 0; }
.readings li { display: flex; align-items: center; gap: 0.5rem; margin: 0; }

[role="status"] { min-height: 3lh; }
