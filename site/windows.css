/*
 * Every window size that the page tells apart. A style sheet names one, as in `@variant sideways`.
 *
 * There are three layouts:
 *   wide      A laptop's or a tablet's, with the orders and buttons in a column beside the booth.
 *             It's what a rule outside any block gives.
 *   stacked   A narrow or upright window's, with everything in one column.
 *   sideways  A low window's, such as a phone's that's held sideways. The booth is on the left, and
 *             all else is beside it.
 */

/* Tailwind is here just for these names, which the build turns into plain media queries. */
@import "tailwindcss/theme";
@theme { --*: initial; }

@custom-variant stacked {
  @media (max-width: 700px), (orientation: portrait) { @slot; }
}

@custom-variant sideways {
  @media (min-width: 660px) and (max-height: 600px) { @slot; }
}

/* These windows are both stacked and sideways, so a sheet's blocks have to come in this order. */
@custom-variant small-sideways {
  @media (min-width: 660px) and (max-width: 700px) and (max-height: 600px) { @slot; }
}

/* Any window that's stacked or sideways. The tickets and the ledge are drawn smaller. */
@custom-variant compact {
  @media (max-width: 700px), (max-height: 600px), (orientation: portrait) { @slot; }
}

/* The slate is a panel that Chalk opens. That's any compact window but an upright tablet's. */
@custom-variant slate-in-panel {
  @media (max-width: 700px), (max-height: 600px) { @slot; }
}

/* An upright phone, or a small one that's sideways. Pegs and marks are enlarged. */
@custom-variant small-stage {
  @media (max-width: 560px), (min-width: 660px) and (max-width: 700px) and (max-height: 600px) { @slot; }
}

/* An upright phone, or any that's sideways. A long string zigzags to fit on the ledge. */
@custom-variant short-ledge {
  @media (max-width: 560px), (min-width: 660px) and (max-width: 940px) and (max-height: 600px) { @slot; }
}

:root {
  /* These are the width and the height in layout.stet. */
  --stage-ratio: 940 / 600;
  --wide-booth-width: max(46rem, (100dvh - 14rem) * var(--stage-ratio));
}

/* This is the width of the column beside the booth. */
@variant sideways { :root { --side-width: 21.5rem; } }
@variant small-sideways { :root { --side-width: 19rem; } }
