.bars { display: grid; gap: 0.8rem 0; }
.bar { display: grid; grid-template-columns: 4rem minmax(0, 1fr); row-gap: 2px; align-items: center; }
.again { display: grid; place-items: center; font-family: var(--font-heading); font-size: 1rem; font-style: italic; }

/* The first bar has the voices' names, and the second shares them. */
@container (width > 38rem) {
  .bars { grid-template-columns: 4rem; grid-auto-columns: minmax(0, 1fr); grid-auto-flow: column; }
  .bar:first-child { grid-column: span 2; }
  .bar + .bar { grid-template-columns: 0 minmax(0, 1fr); }
  .bar + .bar :global(.voice), .bar + .bar .octave { visibility: hidden; }
}

/* The panel keeps its height when the last bar is alone. */
@container (width <= 38rem) {
  .bars { grid-auto-rows: 1fr; }
}

.title { grid-column: 2; color: var(--muted-foreground); font-size: 0.75rem; font-weight: 600; }
.bar :global(.voice) { grid-column: 1; }

/* Each figure is centered on the moment at which its step begins. */
.figures {
  display: grid;
  grid-column: 2;
  grid-template-columns: repeat(8, minmax(0, 1fr));
  translate: -6.25%;
  text-align: center;
}

.lane { position: relative; display: flex; height: 2rem; }
.lane.piano { height: clamp(7rem, var(--keys) * 0.3rem + 1.5rem, 15rem); }
.step { flex: 1; }
.step:first-child { box-shadow: -1px 0 var(--rule), inset 1px 0 var(--rule); }

/* It has a layer of its own, so that lighting a step doesn't paint the notes again. */
.staff { position: absolute; inset: 0.75rem 0; z-index: 1; will-change: transform; }
.octave { position: absolute; right: 0; left: -4rem; font-size: 0.75rem; font-weight: 600; line-height: 0; }
.octave::after {
  content: "";
  visibility: visible;
  position: absolute;
  inset: 0 0 auto 4rem;
  border-top: 1px solid color-mix(in srgb, var(--voice) 22%, transparent);
}

svg { position: absolute; width: 100%; height: 100%; overflow: visible; }
path { fill: none; stroke: var(--voice); stroke-linecap: round; vector-effect: non-scaling-stroke; }
.lengths { stroke-linecap: butt; stroke-width: 6px; stroke-opacity: 0.25; }
.tails { stroke-width: 2px; }
.pegs { stroke: color-mix(in srgb, var(--voice) 45%, var(--foreground)); stroke-width: 4.5px; }
.heads { stroke-width: 10px; }
