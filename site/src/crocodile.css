.crocodile { stroke: #153d1b; stroke-width: 3.5; stroke-linecap: round; stroke-linejoin: round; }

.hide { fill: #56ab45; }
.spines { fill: #2c7a35; }
.belly { fill: #cfdd74; }
.throat { fill: #a3172a; }
.teeth, .white, .napkin { fill: #fffdf4; stroke-width: 2.5; }
.pupil { fill: #153d1b; stroke: none; }
.line { fill: none; stroke-width: 3; }
.check { fill: none; stroke: var(--red); stroke-width: 6; opacity: 0.6; }
.fork { fill: none; stroke: #dfe7ee; stroke-width: 6; }

/* These times fit inside the pauses that game.stet makes between the phases. */
.jaw { --way: -0.8; rotate: calc(var(--way) * var(--gape)); transition: rotate 0.45s ease-out; }
.jaw.upper { --way: 1; }
.snout { transition: translate 0.45s ease-in-out; }
.winding { --gape: 22deg; cursor: pointer; }
.lunging { --gape: 11deg; }
.snapped { --gape: 0deg; }
.counted { --gape: 2deg; }
.snapped .jaw { transition: rotate 0.08s ease-in; }
:is(.lunging, .snapped) .snout { translate: -706px 0; }

/* Chromium drops `rotate` and `scale` from a shape while its `transform` is animating, so none has both. */
.winding .jaw > g { animation: pant 3s ease-in-out infinite; }
.eye { animation: blink 5s infinite; }
.snapped .eye { scale: 1 0.15; animation: none; }
.arm { transform-origin: 20px 160px; animation: pant 1.5s ease-in-out infinite; --way: 1; }

@keyframes pant {
  50% { transform: rotate(calc(var(--way) * -4deg)); }
}

@keyframes blink {
  0%, 95%, 100% { transform: none; }
  97.5% { transform: scaleY(0.1); }
}
