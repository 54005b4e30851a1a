@import "stet/look";
@import "./windows.css";

@palette { color: #c8281e; gray: warm }

:root {
  --red: #c8281e;
  --cream: #fff4dc;
  --gold: #f4bf45;
  --blue: #1a6fa8;
  --green: #2c7a35;
  --ink: #33201a;
  --night: #12283a;
  --radius: 10px;
  --font-heading: Rockwell, "Roboto Slab", Georgia, "Liberation Serif", serif;
}

/* A flavor is told by its color, so a browser's automatic dark theme mustn't repaint anything. */
:root, .theatre { color-scheme: only light; }

body { background: var(--night); }

.theatre {
  min-height: 100dvh;
  background: radial-gradient(120% 90% at 40% 0, #24526a, var(--night) 75%);
}

.theatre :is(button, a):focus-visible { outline: 3px solid var(--gold); outline-offset: 2px; }

.marquee {
  display: flex;
  align-items: center;
  justify-content: space-between;
  gap: 0.5rem;
  max-width: calc(var(--wide-booth-width) + 24.75rem);
  margin: 0 auto;
  padding: 0.75rem 1.5rem;
}

.marquee h1 {
  margin: 0;
  color: var(--gold);
  font-size: clamp(1.2rem, 4vw, 2.1rem);
  font-weight: 700;
  text-shadow: 0 2px 0 #7d140b;
}

.marquee h1 small { color: var(--cream); font-size: 0.62em; font-style: italic; font-weight: 400; }

.marquee nav { display: flex; gap: 0.4rem; }
.marquee button { border: 1px solid rgb(255 244 220 / 0.35); background: none; color: var(--cream); }
.marquee button:hover { background: rgb(255 244 220 / 0.15); }

/* The dialogs are posters for the show. */
dialog.poster {
  --inset: 1.5rem;
  width: min(54rem, 100vw - 1.5rem);
  max-width: none;
  padding: var(--inset);
  scroll-padding-top: 4rem;
  border: 0;
  border-top: 14px solid var(--red);
  background: var(--cream);
  color: var(--ink);
}

/* Close stays in sight, however many encores there are to scroll through. */
.poster > header {
  position: sticky;
  top: calc(0.5rem - var(--inset));
  z-index: 1;
  display: flex;
  align-items: center;
  justify-content: space-between;
  background: var(--cream);
  box-shadow: 0 0 0 0.5rem var(--cream);
}

.poster h2 { margin: 0; font: 700 1.7rem var(--font-heading); }
.poster h3 { margin: 0 0 0.2rem; color: var(--red); font: 700 1.1rem var(--font-heading); }
.poster :is(button, a):focus-visible { outline-color: var(--blue); }

@variant stacked {
  .marquee button { padding-inline: 0.6rem; }
  .marquee button span { position: absolute; clip-path: inset(50%); }
  .marquee { max-width: 53rem; padding: 0.25rem 0.5rem; }
}

@variant sideways {
  .marquee { max-width: none; padding: 0.15rem 0.5rem; }
  .marquee h1 { font-size: 1.3rem; }
}

@media (prefers-reduced-motion: reduce) {
  *, *::before, *::after { animation: none !important; transition: none !important; }
}
