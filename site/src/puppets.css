.puppet { stroke: var(--ink); stroke-width: 2.2; stroke-linecap: round; stroke-linejoin: round; }

.face { fill: var(--face, #ffd6b0); }
.clown, .dog { --face: #fffaf0; }
.ghost { --face: #eef4ff; }
.devil { --face: #e9503a; }

.ruff { fill: var(--ruff, #fff); }
.judy { --ruff: #8cc3ea; }
.clown { --ruff: var(--gold); }
.dog { --ruff: var(--red); }

.eyes { stroke-width: 6; }
.cheeks { stroke: #f0604d; stroke-width: 10; opacity: 0.45; }
.line, .mouth { fill: none; stroke-width: 2.8; }
.pleased .mouth { fill: #7d140b; }
.nose { fill: #f08a72; }
.patch { fill: #dcae78; stroke: none; }

.red { fill: var(--red); }
.gold { fill: var(--gold); }
.blue { fill: var(--blue); }
.navy { fill: #233a6b; }
.white { fill: #fff; }
.brown { fill: #8a5427; }
.orange { fill: #f0862b; }
.black { fill: var(--ink); }

.pleased { animation: bob 0.5s ease-in-out 3; }

@keyframes bob {
  25% { transform: translateY(-4px) rotate(-7deg); }
  75% { transform: translateY(-4px) rotate(7deg); }
}
