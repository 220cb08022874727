.plan {
  grid-area: plan;
  width: min(100%, var(--plan-height) * var(--shape));
  align-self: center;
  margin-inline: auto;
  border-radius: 0.75rem;
  outline-color: #ffffff59;
  outline-offset: -2px;
}

canvas {
  display: block;
  width: 100%;
  aspect-ratio: var(--shape);
  cursor: pointer;
  touch-action: manipulation;
  -webkit-tap-highlight-color: transparent;
}

/* What's beside the plan may run on below the window. */
@media (max-height: 40rem) {
  .plan { align-self: start; }
}
