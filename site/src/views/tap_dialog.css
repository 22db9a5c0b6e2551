.tap-dialog {
  --inset: clamp(0.9rem, 3vw, 1.5rem);
  width: min(36rem, 100vw - 1rem);
  max-width: none;
  padding: var(--inset);
}

/* The review's top stays put, so the choice of readings doesn't move when its height changes. */
.tap-dialog.roomy {
  --top: max(0.5rem, min(25dvh - 6rem, 10vw - 2rem));
  display: flex;
  flex-direction: column;
  width: min(56rem, 100vw - 1rem);
  max-height: calc(100dvh - var(--top) - 0.5rem);
  margin-top: var(--top);
}
.roomy .sheet { grid-template-rows: minmax(0, 1fr) auto; gap: 0; min-height: 0; }

.sheet { container-type: inline-size; display: grid; grid-template-columns: minmax(0, 1fr); gap: 0.9rem; }
footer { display: flex; gap: 0.5rem; justify-content: end; }
.segmented { display: grid; grid-auto-columns: minmax(0, 1fr); grid-auto-flow: column; width: 100%; }
.segmented button { gap: 0.25rem; align-items: baseline; padding: 0.35rem 0; }

svg { width: 100%; max-width: 28rem; height: auto; margin-inline: auto; }
path { stroke: var(--rule); stroke-width: 2; }
circle { fill: var(--primary-text); }
.click { fill: light-dark(#27565a, #7fd0c6); }
text { fill: var(--muted-foreground); font: 15px var(--font-heading); text-anchor: middle; }
.side { fill: var(--foreground); font-weight: 700; text-anchor: start; }
