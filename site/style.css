@import "stet/look";

@palette { color: #f2c66d; gray: cool }

:root { --font-heading: "Iowan Old Style", "Palatino Linotype", Palatino, Georgia, serif; }

/* It's always night here. The last five colors are the ones that the canvas draws footsteps in. */
.dark {
  --background: #101426;
  --card: #1a2038;
  --popover: #1d2440;
  --secondary: #262e4f;
  --accent: #323b62;
  --muted: #1f2642;
  --border: #ffffff1f;
  --muted-foreground: #aab2cf;
  --gold: #ffd479;
  --chalk: #efe9da;
  --mud: #b07d4c;
  --alarm: #ff6b5e;
  --ink: #1a1620;
}

.dark.stormy {
  --background: #0a171e;
  --card: #12252f;
  --popover: #152b36;
  --secondary: #1f3845;
  --accent: #2b4a5a;
  --muted: #172d38;
  --muted-foreground: #b0c3cf;
  isolation: isolate;
}

/* The rain would show through the strips' gaps and between the words. */
.stormy .strips, .stormy .story { background: var(--shelter); box-shadow: 0 0 0.3rem 0.2rem var(--shelter); }
.stormy .strips { --shelter: var(--background); }
.stormy .story { --shelter: #152d38; }

.page {
  /* The plan gets whatever height the header and the strips leave. */
  --plan-height: max(22rem, 100dvh - 16.75rem);
  /* A hint can list dozens of squares. Past this it scrolls, so as not to push the strips down. */
  --status-height: calc(100dvh - 43.5rem);
  min-height: 100dvh;
  padding: 0.75rem 1.5rem;
  background: radial-gradient(70rem 45rem at 35% 35%, #1c2342, var(--background));
}

.page > * { max-width: 90rem; margin-inline: auto; }

h2 { font-family: var(--font-heading); }

/* The mouse goes through a tooltip to whatever is under it, and the tooltip then closes. */
.tip { pointer-events: none; }

main {
  display: grid;
  grid-template: "plan story" auto "plan side" 1fr "strips strips" auto / minmax(0, 1fr) 21rem;
  gap: 0.5rem 1.5rem;
}

.story {
  grid-area: story;
  margin-top: 1.75rem;
  padding: 0 0.25rem 0.25rem;
  font: 1.05rem/1.4 var(--font-heading);
  color: var(--muted-foreground);
}

.story b { font-weight: normal; color: var(--foreground); }

aside {
  grid-area: side;
  align-self: start;
  display: grid;
  gap: 0.75rem;
  padding: 1.1rem 1.25rem;
  background: var(--card);
  border: 1px solid var(--border);
  border-radius: 1rem;
}

/* Every move uses the plan, the strips and the tools, so they're kept in view and the rest gives way. */
@media (height < 48rem) {
  .page { --status-height: calc(100dvh - 35.5rem); }
  .story { display: none; }
  aside { padding-block: 0.75rem; }
}

/* In a narrow or low window, the panel's readings come last, and may have to be scrolled to. */
@media (max-width: 52rem), (max-height: 40rem) {
  .page { --plan-height: clamp(15rem, 100dvh - 25.5rem, 60dvh); padding: 0.5rem; }
  main { grid-template: "story" "plan" "strips" "side" / minmax(0, 1fr); gap: 0 0.5rem; }
  .story { margin-top: 0; font-size: 0.9rem; line-height: 1.25; }
  aside { gap: 0.375rem; margin-top: 0.375rem; padding: 0.5rem 0.75rem; }
}

@media (max-width: 52rem) and (height >= 48rem) {
  .page { --plan-height: min(100dvh - 29rem, 60dvh); }
}

/* On a phone that's turned sideways, the strips and the tools go beside the plan. */
@media (min-width: 40rem) and (max-height: 40rem) {
  .page { --plan-height: max(15rem, 100dvh - 4.25rem); }
  main { grid-template: "plan strips" auto "plan side" 1fr / minmax(0, 1.1fr) minmax(0, 1fr); }
}
