.finale { display: grid; gap: 0.75rem; }

h2 { margin-bottom: 0.35rem; font-size: 1.45rem; color: var(--gold); }

/* On a phone, there's nothing above it to divide it from. */
@media (width > 52rem) and (height > 40rem) {
  .finale { padding-top: 0.9rem; border-top: 1px solid var(--border); }
}
