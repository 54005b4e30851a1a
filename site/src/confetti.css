rect { fill: var(--gold); transform-box: fill-box; transform-origin: center; animation: fall ease-in both; }
rect:nth-child(4n) { fill: var(--red); --drift: -60px; }
rect:nth-child(4n + 1) { fill: var(--blue); --drift: 50px; }
rect:nth-child(4n + 2) { fill: #56ab45; }

@keyframes fall {
  to { transform: translate(var(--drift, 0), 660px) rotate(620deg); }
}
