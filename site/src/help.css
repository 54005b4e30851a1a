.pages { display: flex; flex-wrap: wrap; gap: 1rem 2.5rem; }
section { flex: 1 1 12rem; }
section:first-child { flex: 3 1 20rem; font-size: 1rem; }
p, ol { margin: 0 0 0.8rem; }
ol li { margin-bottom: 0.5rem; }
b { color: var(--red); }

.flavors { display: flex; justify-content: space-between; margin: 0; padding: 0; list-style: none; }
.flavors li { display: grid; justify-items: center; margin: 0; }
.flavors svg { width: clamp(3.5rem, 16vw, 5.5rem); }
