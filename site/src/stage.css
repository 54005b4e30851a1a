svg {
  display: block;
  width: 100%;
  max-width: calc(var(--stage-height) * var(--stage-ratio));
  margin-inline: auto;
  background: radial-gradient(circle at 88% 45%, #2f6f86, #173a52 38%, #10283c);
  outline: none;
  touch-action: none;
  user-select: none;
  -webkit-tap-highlight-color: transparent;
}

/* A finger on the stage can't scroll, so the stage mustn't fill the window. This leaves room for the ledge. */
@media (any-pointer: coarse) {
  svg { max-width: calc(min(var(--stage-height), 100svh - 5rem) * var(--stage-ratio)); }
}

.preview { opacity: 0.45; }
.tug { stroke: #a85a4b; stroke-width: 5; stroke-linecap: round; stroke-dasharray: 1 11; }
.string { filter: drop-shadow(0 3px 1.5px rgb(70 35 0 / 0.28)); }

.counted { --glide: 0.7s; }
.snapped .string { animation: shudder 0.3s 0.08s; }

.snap {
  fill: var(--gold);
  stroke: #7d140b;
  stroke-width: 14;
  stroke-linejoin: round;
  paint-order: stroke;
  font: 700 120px var(--font-heading);
  text-anchor: middle;
  transform-origin: 378px 170px;
  rotate: -6deg;
  animation: burst 0.25s cubic-bezier(0.2, 1.6, 0.5, 1);
}

@keyframes shudder {
  20%, 60% { translate: -5px 0; }
  40%, 80% { translate: 5px 0; }
}

@keyframes burst {
  from { scale: 0.2; }
}
