.help { width: min(36rem, 100vw - 1rem); max-width: none; }

h2 { font-size: 1.6rem; color: var(--gold); outline: 0; }
h3 { margin-top: 0.25rem; }

.legend { display: flex; align-items: center; gap: 1rem; }
.legend ul { display: grid; gap: 0.4rem; margin: 0; padding: 0; }
.legend li { display: flex; gap: 0.5rem; margin: 0; }
.legend li :global(svg) { margin-top: 0.2rem; }

svg { flex: none; width: min(10rem, 40%); }
.floor { fill: #43332f; }
.grid { stroke: #0d101c99; }
.reach { fill: #6cc4ff22; stroke: #6cc4ff; }
.water { fill: #6cc4ff; stroke: white; stroke-width: 1.5; }
.footstep { fill: var(--chalk); }
.near, .far { stroke: var(--gold); stroke-width: 2; stroke-linejoin: round; stroke-linecap: round; }
.near { fill: var(--gold); }
.far { fill: none; }
.picked-out { fill: none; stroke: #5ff2ff; stroke-width: 2.5; }
.pencil circle { fill: #101426; }
.pencil text { font: italic 600 15px system-ui, sans-serif; fill: #dfe4f7; text-anchor: middle; }
.arrow, .cross { fill: none; stroke: #fff1c9; stroke-width: 2; stroke-linejoin: round; stroke-linecap: round; }
.cross { stroke: var(--alarm); }
