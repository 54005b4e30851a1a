.peg { --size: 1; outline: none; }

/* Chromium drops `scale` from a shape while its `transform` is animating, so this can't use that. */
.peg > * { transform: scale(var(--size)); }
.reachable, .wound { cursor: pointer; }

.target { fill: transparent; }
.peg:focus-visible .target { stroke: var(--ink); stroke-width: 3; stroke-dasharray: 7 5; }
.shadow { fill: rgb(70 35 0 / 0.3); }
.knob { fill: #b27a3d; stroke: #6b4119; stroke-width: 2.5; transition: fill 0.2s; }
.grain { fill: #d7a565; }
.ring { fill: none; stroke: var(--blue); stroke-width: 3.5; opacity: 0; transition: opacity 0.2s; }

.reachable .ring { opacity: 1; animation: beckon 1.8s ease-in-out infinite; }
.reachable .knob { fill: var(--blue); stroke: #0d3f63; }
.wound .knob { fill: #7a4a1f; stroke: #a85a4b; stroke-width: 4; }
.hook .knob { fill: var(--gold); }
.hook .grain { fill: #8a5d0c; }

text { fill: #fff; font: 700 20px var(--font-sans); text-anchor: middle; }

.hint path {
  fill: var(--gold);
  stroke: var(--ink);
  stroke-width: 3;
  stroke-linejoin: round;
  animation: point 0.45s ease-in-out infinite alternate;
}

@keyframes point {
  to { translate: 0 -8px; }
}

@keyframes beckon {
  50% { transform: scale(calc(var(--size) * 0.88)); }
}

@variant small-stage {
  .peg { --size: 1.35; }
}
