div.storm {
  position: fixed;
  inset: 0;
  z-index: -1;
  max-width: none;
  overflow: hidden;
  background: linear-gradient(#16303b, #12262f 45%, var(--background));
}

/* A sheet slides down by one tile and starts again, which looks the same as going on. */
.rain {
  position: absolute;
  inset: calc(-1 * var(--tile)) -30vh 0;
  background: url(./rain.svg) 0 0 / auto var(--tile);
  transform: skewX(-13deg);
}

.far { --tile: 190px; --fall: 1.1s; opacity: 0.3; }
.near { --tile: 360px; --fall: 1s; opacity: 0.5; }

@media (prefers-reduced-motion: no-preference) {
  .rain { animation: fall var(--fall) linear infinite; }
}

@keyframes fall {
  to { transform: skewX(-13deg) translateY(var(--tile)); }
}

.clouds {
  position: absolute;
  inset: 0 0 auto;
  height: min(8rem, 16vw + 2rem);
  background: url(./clouds.svg) 0 0 / auto 100% repeat-x;
}
