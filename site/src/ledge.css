.ledge {
  --face-size: 26px;
  position: relative;
  display: flex;
  justify-content: center;
  gap: clamp(7px, 1.4vw, 18px);
  margin: 0 -22px;
  padding: 0.7rem 1.25rem 0.2rem;
  border: solid #c08a4a;
  border-width: 5px 0;
  border-radius: 8px;
  background: #f8ebcd;
  box-shadow: 0 5px 8px rgb(0 0 0 / 0.35);
  list-style: none;
}

.portion { flex-basis: 0; min-width: 0; margin: 0; }
.links, .measures { display: flex; }
.links svg { flex: 1 1 0; min-width: 0; height: 22px; overflow: visible; }
.long .links svg { height: 16px; }

.measures span {
  flex-basis: 0;
  min-width: 0;
  margin-top: 5px;
  text-align: center;
  white-space: nowrap;
}

.laid { border-top: 3px solid var(--blue); color: var(--blue); font: 700 1.1rem/1.25rem var(--font-sans); }
.coiled { border-top: 3px dotted #a8875a; color: #725543; font: 0.9rem/1.25rem var(--font-sans); }

/* This keeps its height while it's empty, so that nothing jumps as the string is wound. */
.taker { container-type: inline-size; display: flex; justify-content: center; height: var(--face-size); }

@variant compact {
  .ledge { --face-size: 22px; margin: 0 -6px; padding: 0.6rem 0.5rem 0.1rem; border-width: 3px 0; }
  .links svg { height: 16px; }
  .coiled { font-size: 0.75rem; }
}

@variant short-ledge {
  .long .links svg { rotate: -52deg; scale: 1.6 0.7; }
  .long .links svg:nth-child(even) { rotate: 52deg; }
}
