.finale {
  display: grid;
  gap: 0.75rem;
  padding-top: 0.9rem;
  border-top: 1px solid var(--border);
}

h2 { margin-bottom: 0.35rem; font-size: 1.45rem; color: var(--gold); }
