/* The stage is as large as it can be while the booth and the slate stay in the window. */
.show {
  --stage-height: max(17rem, 100dvh - 20rem);
  display: grid;
  grid-template:
    "booth heading" auto
    "booth orders" auto
    "booth corner" 1fr
    "slate corner" auto
    / minmax(0, var(--wide-booth-width)) 20rem;
  justify-content: center;
  gap: 0.6rem 1.75rem;
  padding: 0 1.5rem 0.5rem;
}

hgroup { grid-area: heading; }
hgroup p { margin: 0; color: var(--gold); font-size: 0.8rem; font-weight: 700; letter-spacing: 0.08em; text-transform: uppercase; }
hgroup h2 { margin: 0; color: var(--cream); font: 700 1.6rem/1.15 var(--font-heading); }

.booth {
  grid-area: booth;
  align-self: start;
  padding: 0 14px;
  border-radius: 14px;
  background: repeating-linear-gradient(90deg, var(--red) 0 5%, var(--cream) 0 10%);
  box-shadow: 0 14px 40px rgb(0 0 0 / 0.45);
}

/* A scallop hangs from the end of each stripe. */
.awning {
  --drop: 30px;
  --scallop: 16px;
  position: relative;
  height: calc(var(--drop) + var(--scallop));
  margin: 0 -14px -10px;
  border-radius: 14px 14px 0 0;
  background:
    linear-gradient(rgb(0 0 0 / 0.18), transparent) 0 0 / 100% var(--drop) no-repeat,
    repeating-linear-gradient(90deg, var(--red) 0 5%, var(--cream) 0 10%) 0 0 / 100% var(--drop) no-repeat,
    radial-gradient(25% 100% at 25% 0, var(--red) 97%, transparent) 0 var(--drop) / 10% var(--scallop) repeat-x,
    radial-gradient(25% 100% at 75% 0, var(--cream) 97%, transparent) 0 var(--drop) / 10% var(--scallop) repeat-x;
  filter: drop-shadow(0 3px 2px rgb(0 0 0 / 0.4));
  pointer-events: none;
}

.prompt-corner { grid-area: corner; display: grid; align-content: start; gap: 0.6rem; }

.remark {
  grid-column: 1 / -1;
  min-height: 3lh;
  margin: 0;
  color: var(--cream);
  font: italic 1.05rem/1.3 var(--font-heading);
}

.unsaved {
  margin: 0;
  padding: 0.4rem 0.7rem;
  border-left: 6px solid var(--red);
  border-radius: 8px;
  background: var(--cream);
  color: var(--ink);
  font-weight: 600;
}

.big {
  min-height: 3.1rem;
  border: 0;
  background: var(--gold);
  color: var(--ink);
  font: 700 1.15rem var(--font-heading);
  box-shadow: inset 0 -4px 0 rgb(0 0 0 / 0.22);
}

.big:hover:enabled { filter: brightness(1.08); }
.bite { background: var(--red); color: #fff; font-size: 1.6rem; }

.tools { display: flex; gap: 0.5rem; }
.tools button { flex: 1 1 auto; padding-inline: 0.5rem; }

/* How I won adds no row. To make room, the buttons beside it have their words under their icons. */
.tools:has(.how-i-won) button, .how-i-won {
  flex-direction: column;
  gap: 1px;
  min-width: 44px;
  padding-block: 2px;
  font-size: 0.8rem;
  line-height: 1.1;
  white-space: nowrap;
}

.prompt-corner:has(> .how-i-won) { grid-template-columns: 1fr auto; }
.prompt-corner > .how-i-won { padding-inline: 0.5rem; }
.tie-up { padding: 0 0.4rem; }

/* For a finger, the slate takes two rows. */
@media (pointer: coarse) {
  .show { --stage-height: max(17rem, 100dvh - 26rem); }
}

@variant stacked {
  .show {
    --stage-height: 100rem;
    grid-template: "heading" "orders" "booth" "corner" "slate" / minmax(0, 52rem);
    gap: 0.45rem;
    padding: 0 0.5rem 0.25rem;
  }

  hgroup h2 { font-size: 1.25rem; }
  .booth { padding: 0 4px; }
  .awning { --drop: 12px; --scallop: 9px; margin: 0 -4px -6px; }
  hgroup { display: flex; align-items: baseline; gap: 0.6rem; }
  hgroup p { flex: none; }
  .prompt-corner { gap: 0.4rem; }
  .remark { min-height: 2lh; font-size: 1rem; }
}

@variant sideways {
  .show {
    --stage-height: max(14rem, 100dvh - 9.25rem);
    grid-template:
      "booth heading" auto
      "booth orders" auto
      "booth corner" auto
      "booth slate" 1fr
      / minmax(0, 1fr) var(--side-width);
    gap: 0.25rem 0.75rem;
    padding: 0 0.5rem 0.25rem;
  }

  hgroup { display: flex; align-items: baseline; gap: 0.6rem; }
  hgroup p { flex: none; }
  hgroup h2 { font-size: 1.1rem; }
  .booth { padding: 0 4px; }
  .awning { --drop: 10px; --scallop: 8px; margin: 0 -4px -6px; }
  .prompt-corner { grid-template-columns: 1fr auto; gap: 0.25rem; }
  .remark, .unsaved { grid-column: 1 / -1; font-size: 0.85rem; line-height: 1.15; }
  .remark { min-height: 2lh; }
  .big { min-height: 2.5rem; padding-inline: 0.5rem; font-size: 1.05rem; }
  .how-i-won { min-height: 2.5rem; }
  .big:last-child { grid-column: 1 / -1; }
  .tools { gap: 0.25rem; }
  .tools button { gap: 0.25rem; min-height: 2.5rem; padding-inline: 0.35rem; font-size: 0.8rem; }
}

@variant small-sideways {
  hgroup h2 { font-size: 1rem; }
  .tools:has(.how-i-won) button { padding-inline: 0.25rem; font-size: 0.75rem; }
}
