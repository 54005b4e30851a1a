.shape, .sign { stroke: #fff; stroke-linecap: round; stroke-linejoin: round; }
.shape { stroke-width: 3; }
.sign { fill: none; stroke-width: 4.5; }

.ahead .shape { fill: #fff; }
.met .shape { fill: var(--green); }
.missed .shape { fill: var(--red); }

.string-marks { filter: drop-shadow(0 1px 2px rgb(51 32 26 / 0.7)); pointer-events: none; }

@variant small-stage {
  .string-mark .mark { scale: 1.35; }
}
