@import "stet/look";

@palette { color: #f2c66d; gray: cool }

:root { --font-heading: "Iowan Old Style", "Palatino Linotype", Palatino, Georgia, serif; }

/* It's always night here. The last five colors are the ones that the canvas draws footsteps in. */
.dark {
  --background: #101426;
  --card: #1a2038;
  --popover: #1d2440;
  --secondary: #262e4f;
  --accent: #323b62;
  --muted: #1f2642;
  --border: #ffffff1f;
  --muted-foreground: #aab2cf;
  --gold: #ffd479;
  --chalk: #efe9da;
  --mud: #b07d4c;
  --alarm: #ff6b5e;
  --ink: #1a1620;
}

.page {
  /* The plan gets whatever height the header and the strips leave. */
  --plan-height: max(22rem, 100dvh - 16.75rem);
  min-height: 100dvh;
  padding: 0.75rem 1.5rem;
  background: radial-gradient(70rem 45rem at 35% 35%, #1c2342, var(--background));
}

.page > * { max-width: 90rem; margin-inline: auto; }

h2 { font-family: var(--font-heading); }

main {
  display: grid;
  grid-template: "plan story" auto "plan side" 1fr "strips strips" auto / minmax(0, 1fr) 21rem;
  gap: 0.5rem 1.5rem;
}

.story {
  grid-area: story;
  margin-top: 1.75rem;
  padding: 0 0.25rem 0.25rem;
  font: 1.05rem/1.4 var(--font-heading);
  color: var(--muted-foreground);
}

.story b { font-weight: normal; color: var(--foreground); }

aside {
  grid-area: side;
  align-self: start;
  display: grid;
  gap: 0.75rem;
  padding: 1.1rem 1.25rem;
  background: var(--card);
  border: 1px solid var(--border);
  border-radius: 1rem;
}

@media (max-width: 52rem) {
  .page { --plan-height: max(16rem, 60dvh); padding: 0.5rem; }
  main { grid-template: "story" "plan" "strips" "side" / minmax(0, 1fr); }
  .story { margin-top: 0; padding-bottom: 0; font-size: 0.9rem; line-height: 1.25; }
  aside { padding: 0.75rem; }
}
