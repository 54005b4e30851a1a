.slate {
  --chalk: #f4f7f0;
  --face-size: 20px;
  --flag: #ffb3a3;
  padding: 0.25rem 0 0.2rem;
  border: 3px solid #8a5d2c;
  border-radius: 8px;
  background: #33504a;
  color: var(--chalk);
}

.on-page { grid-area: slate; align-self: start; }
.opener { display: none; }

header, footer { display: flex; align-items: center; gap: 0.5rem; margin: 0; padding: 0 0.3rem 0 0.7rem; }
.summary { flex: 1; margin: 0; font-size: 0.9rem; line-height: 1.2; }
:is(header, footer) button { flex: none; min-height: 1.75rem; padding-block: 0; border: 1px solid rgb(255 255 255 / 0.45); background: none; color: inherit; }
:is(header, footer) button:hover:enabled { background: rgb(255 255 255 / 0.15); }

/* The cells wrap when they'd be too narrow to hit. A row's last joint juts into the padding. */
.joints {
  --least-width: 24px;
  display: grid;
  grid-template-columns: repeat(auto-fit, minmax(var(--least-width), 1fr));
  gap: 4px 0;
  margin: 0 auto;
  padding: 0 1.75rem 0 0.6rem;
}

.cell { position: relative; height: 62px; padding-top: 19px; }
.cell > svg { display: block; width: 100%; height: 16px; overflow: visible; filter: drop-shadow(0 0 1px #fff); }

/* A chalk line runs under each planned piece, with a gap at each mark. */
.planned::after { content: ""; position: absolute; inset: 39px 0 auto; border-top: 2px solid var(--chalk); }
.planned:has(.planned-piece)::after { left: 4px; }
.planned:has([aria-pressed="true"])::after { right: 4px; }

.planned-piece {
  container-type: inline-size;
  position: absolute;
  inset: 42px 0 0 3px;
  display: flex;
  align-items: center;
  font-size: 0.95rem;
  line-height: 1;
}

.joint {
  position: absolute;
  z-index: 1;
  inset: 0 -50% 0 50%;
  display: grid;
  place-content: start center;
  width: 100%;
  min-width: 0;
  padding: 0;
  border-radius: 6px;
  background: none;
  color: #c3d4cc;
  font: 0.7rem/18px var(--font-sans);
  opacity: 1;
  touch-action: manipulation;
}

.joint svg { width: 18px; height: 18px; }
.joint::after { content: ""; position: absolute; inset: 17px calc(50% - 1.5px) 25px; border-radius: 2px; background: var(--chalk); rotate: 6deg; opacity: 0; }
.joint[aria-pressed="true"]::after { opacity: 1; }

@media (hover: hover) {
  .joint:hover:enabled { background: rgb(255 255 255 / 0.14); }
}

@media (pointer: coarse) {
  .joints { --least-width: 40px; }
  header button { min-height: 44px; }
}

/* The panel leaves the orders in sight, since the plan is made from them. */
.panel { --face-size: 24px; width: 100%; max-width: none; max-height: 100dvh; margin: auto auto 0 0; padding-block: 0.4rem; }
.panel::backdrop { background: rgb(0 0 0 / 0.12); backdrop-filter: none; }
.panel .summary { min-height: 2lh; align-content: center; }
.panel .joints { --least-width: 44px; width: 100%; margin-block: 0.5rem; }
.panel .cell { height: 66px; }
.panel footer { justify-content: space-between; }
.panel footer button { min-width: 6rem; min-height: 44px; }

@variant slate-in-panel {
  .on-page { padding: 0; border-width: 2px; }
  .on-page header { padding-right: 0; }
  .on-page :is(.joints, .wipe) { display: none; }
  .on-page .opener { display: inline-flex; min-height: 44px; border-width: 0 0 0 1px; border-radius: 0 6px 6px 0; }
  .summary span { display: block; }
}

@variant sideways {
  .panel { width: calc(100vw - var(--side-width) - 1rem); }
  .panel .cell { height: 62px; }
}

/* This leaves room for seven joints in a row, and for the longest string's four rows. */
@variant small-sideways {
  .panel { padding-block: 0.1rem; }
  .panel .summary { font-size: 0.8rem; }
  .panel .joints { row-gap: 0; margin-block: 0; padding: 0 1.45rem 0 0.15rem; }
  .on-page .summary { font-size: 0.8rem; }
}
