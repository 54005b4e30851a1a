.tickets { grid-area: orders; display: grid; gap: 0.35rem; margin: 0; padding: 0; list-style: none; }

.ticket {
  position: relative;
  display: flex;
  align-items: center;
  gap: 0.5rem;
  padding: 0.1rem 0.9rem 0.1rem 0.35rem;
  border-radius: 8px;
  background: var(--cream);
  color: var(--ink);
  box-shadow: 0 2px 5px rgb(0 0 0 / 0.35);
}

.ticket p { flex: 1; margin: 0; }
.portrait { flex: none; width: clamp(2.6rem, 6.4dvh, 4rem); overflow: visible; }
.sample { flex: none; width: 2.4rem; }
.refusal { fill: none; stroke: var(--ink); stroke-width: 6; }

.customer { display: block; color: #725543; font-size: 0.75rem; line-height: 1.1; }
.wish { font-size: 0.95rem; line-height: 1.1; }
.wish b { font-size: 1.5rem; line-height: 1; vertical-align: -0.08em; }

.pleased { --verdict: var(--green); background: #e3f3d0; }
.let_down { --verdict: var(--red); background: #fbd9cf; }

.stamp, .reserved {
  position: absolute;
  top: calc(50% - 0.8rem);
  right: -0.8rem;
  display: grid;
  place-items: center;
  width: 1.6rem;
  height: 1.6rem;
  border-radius: 50%;
}

.stamp { border: 2px solid #fff; background: var(--verdict); color: #fff; animation: stamp 0.25s 0.5s backwards; }
.reserved { border: 2px solid var(--blue); background: var(--cream); color: var(--blue); scale: 0.85; }

@keyframes stamp {
  from { scale: 2.5; opacity: 0; }
}

@variant compact {
  .tickets { grid-template-columns: 1fr 1fr; }
  .ticket { gap: 0.25rem; min-height: 2.25rem; padding: 0 0.3rem 0 0.15rem; }
  .portrait { width: 2.2rem; }
  .sample { width: 1.6rem; }
  .stamp, .reserved { top: -0.35rem; right: -0.25rem; width: 1.3rem; height: 1.3rem; }
  .customer { position: absolute; clip-path: inset(50%); }
  .wish { display: flex; align-items: center; gap: 0.3rem; font-size: 0.8rem; }
}

@variant sideways {
  .tickets { gap: 0.2rem 0.35rem; }
}

@variant small-sideways {
  .ticket { gap: 0.15rem; }
  .portrait { width: 1.8rem; }
  .sample { width: 1.35rem; }
}
