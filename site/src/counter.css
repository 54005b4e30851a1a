.cloth { animation: appear 0.6s; }
.stripe { fill: var(--blue); opacity: 0.14; }

.lot { animation: appear 0.3s backwards; }
.paper { fill: #fffdf6; stroke: var(--green); stroke-width: 3; }
.length { fill: var(--green); font: 700 40px var(--font-sans); text-anchor: middle; }
.cross { stroke: var(--red); stroke-width: 10; stroke-linecap: round; }

.unsold .paper { fill: #f3ddc0; stroke: var(--red); stroke-dasharray: 9 7; }
.unsold .length { fill: var(--red); }

@keyframes appear {
  from { opacity: 0; }
}
