canvas {
  display: block;
  width: min(100%, var(--plan-height) * var(--shape));
  aspect-ratio: var(--shape);
  margin-inline: auto;
}
