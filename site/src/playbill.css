.acts { display: grid; grid-template-columns: repeat(auto-fit, minmax(14rem, 1fr)); gap: 1rem; }
section { display: grid; align-content: start; gap: 0.3rem; }

.entry {
  display: flex;
  align-items: center;
  justify-content: space-between;
  gap: 0.4rem;
  min-height: 2.5rem;
  padding: 0 0.6rem;
  border: 2px solid #ecd9b0;
  border-radius: 8px;
  background: #fffdf6;
  color: var(--ink);
  text-decoration: none;
}

.entry:hover { border-color: var(--gold); }
.entry[aria-current] { border-color: var(--red); }
.entry b { display: inline-block; min-width: 1.4em; color: var(--red); }
.award { display: flex; color: var(--green); font-size: 1.15rem; }
.star { color: #9a6a08; }
.star :global(svg) { fill: var(--gold); }

.encores { margin-top: 1.1rem; }
.encores p { margin: 0; }
.entries { display: grid; grid-template-columns: repeat(auto-fill, minmax(8.5rem, 1fr)); gap: 0.3rem; }
