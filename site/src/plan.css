.plan { grid-area: plan; }

canvas {
  display: block;
  width: min(100%, var(--plan-height) * var(--shape));
  aspect-ratio: var(--shape);
  margin-inline: auto;
  border-radius: 0.75rem;
  cursor: pointer;
  touch-action: manipulation;
  -webkit-tap-highlight-color: transparent;
}
