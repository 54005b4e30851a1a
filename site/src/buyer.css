.buyer { display: flex; flex: none; align-items: center; gap: 0.2rem; white-space: nowrap; }
.buyer > svg { width: var(--face-size); height: var(--face-size); }
.name { font-size: 0.8rem; }

.unwanted { color: var(--flag, var(--red)); font-size: calc(var(--face-size) * 0.75); }
.unwanted :global(svg) { fill: currentColor; }

/* Where there's no room for the words, the face or the flag has to do. */
@container (width < 7.5rem) {
  .buyer:not(.unwanted) .name { position: absolute; clip-path: inset(50%); width: 1px; overflow: hidden; }
}

@container (width < 5rem) {
  .name { position: absolute; clip-path: inset(50%); width: 1px; overflow: hidden; }
}
