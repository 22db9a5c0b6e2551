h2 { outline: none; }

.tools { display: flex; gap: 2px; }

.bars { display: grid; grid-template-columns: 4rem 1fr 1fr; }

/* The first bar has the voices' names, and the second shares them. */
.bar {
  display: grid;
  grid-template-columns: repeat(9, minmax(0, 1fr));
  row-gap: 2px;
  align-items: center;
  text-align: center;
}
.bar:first-child { grid-column: span 2; grid-template-columns: 4rem repeat(9, minmax(0, 1fr)); }

@container (width > 38rem) {
  .bar + .bar { border-inline-start: 2px solid var(--rule); }
  .bar + .bar :global(.voice), .bar + .bar .before, .bar:first-child .after { display: none; }
}

@container (width <= 38rem) {
  .bars { display: flex; flex-direction: column; gap: 1rem; }
  .bar, .bar:first-child { grid-template-columns: 3.5rem repeat(10, minmax(0, 1fr)); }
}

/* A note can lean by a whole step, so each row goes on for a step past its first and last pegs.
   There it's only a thread that fades away, since anything filled would look like a cell. */
.margin {
  --away: left;
  align-self: stretch;
  background: linear-gradient(to var(--away), color-mix(in srgb, var(--voice) 35%, transparent), transparent)
    center / 100% 1px no-repeat;
}
.margin.after { --away: right; }

.cell {
  position: relative;
  height: 2rem;
  min-height: 0;
  padding: 0;
  border-radius: 0;
  transition: none;
  cursor: pointer;
}
.cell:focus-visible { outline-offset: -2px; }
@media (hover: hover) {
  .cell:hover { background: color-mix(in srgb, var(--voice) 28%, transparent); }
}

/* The peg marks where the step would be if it were stiff. */
.cell::before, .tail, .note { position: absolute; top: 50%; border-radius: 1rem; }
.cell::before {
  content: "";
  left: 50%;
  width: 5px;
  height: 5px;
  translate: -50% -50%;
  background: color-mix(in srgb, var(--voice) 60%, var(--muted-foreground));
}

/* A click on a peg is for its own step, even if a neighbor's note leans over it. */
.cell::after { content: ""; position: absolute; inset: 0 calc(50% - 4px); z-index: 2; }

.tail, .note { z-index: 1; background: var(--voice); transition: left 0.25s, width 0.25s, scale 0.3s; }
.tail { height: 3px; translate: 0 -50%; }
.note { width: 0.85rem; height: 1.4rem; border: 1px solid var(--sheet); translate: -50% -50%; }
.cell.now .note { scale: 1.45; transition: left 0.25s; }
