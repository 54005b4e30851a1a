.slate {
  --chalk: #f4f7f0;
  --face-size: 20px;
  --flag: #ffb3a3;
  grid-area: slate;
  align-self: start;
  padding: 0.25rem 0 0.2rem;
  border: 3px solid #8a5d2c;
  border-radius: 8px;
  background: #33504a;
  color: var(--chalk);
}

header { display: flex; align-items: center; gap: 0.5rem; padding: 0 0.3rem 0 0.7rem; }
.summary { flex: 1; margin: 0; font-size: 0.9rem; line-height: 1.2; }
header button { flex: none; min-height: 1.75rem; padding-block: 0; border: 1px solid rgb(255 255 255 / 0.45); background: none; color: inherit; }
header button:hover:enabled { background: rgb(255 255 255 / 0.15); }

/* The cells wrap when they'd be too narrow to hit. A row's last joint juts into the padding. */
.joints {
  --least-width: 24px;
  display: grid;
  grid-template-columns: repeat(auto-fit, minmax(var(--least-width), 1fr));
  gap: 4px 0;
  margin: 0 auto;
  padding: 0 1.5rem 0 0.6rem;
}

.cell { position: relative; height: 62px; padding-top: 19px; }
.cell > svg { display: block; width: 100%; height: 16px; overflow: visible; filter: drop-shadow(0 0 1px #fff); }

/* A chalk line runs under each planned piece, with a gap at each mark. */
.planned::after { content: ""; position: absolute; inset: 39px 0 auto; border-top: 2px solid var(--chalk); }
.planned:has(.planned-piece)::after { left: 4px; }
.planned:has([aria-pressed="true"])::after { right: 4px; }

.planned-piece {
  container-type: inline-size;
  position: absolute;
  inset: 42px 0 0 3px;
  display: flex;
  align-items: center;
  font-size: 0.95rem;
  line-height: 1;
}

.joint {
  position: absolute;
  z-index: 1;
  inset: 0 -50% 0 50%;
  display: grid;
  place-content: start center;
  width: 100%;
  min-width: 0;
  padding: 0;
  border-radius: 6px;
  background: none;
  color: #c3d4cc;
  font: 0.7rem/18px var(--font-sans);
  opacity: 1;
  touch-action: manipulation;
}

.joint svg { width: 18px; height: 18px; }
.joint::after { content: ""; position: absolute; inset: 17px calc(50% - 1.5px) 25px; border-radius: 2px; background: var(--chalk); rotate: 6deg; opacity: 0; }
.joint[aria-pressed="true"]::after { opacity: 1; }

@media (hover: hover) {
  .joint:hover:enabled { background: rgb(255 255 255 / 0.14); }
}

@media (any-pointer: coarse), (max-width: 700px) {
  .joints { --least-width: 44px; }
  header button { min-height: 44px; }
}
