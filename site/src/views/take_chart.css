.chart { display: grid; grid-template-columns: auto minmax(0, 1fr); column-gap: 0.5rem; align-items: center; padding-bottom: 1.2rem; }
.name { font-size: 0.8rem; white-space: nowrap; }
span.name { color: var(--muted-foreground); }

.track { position: relative; height: 1.7rem; }
.track > * { position: absolute; top: 50%; translate: 0 -50%; }
.track > :is(.dot, .cross, span) { translate: -50% -50%; }

.counts { color: var(--muted-foreground); font-family: var(--font-heading); }
.counts .beat { color: var(--foreground); font-weight: 700; }

.ruling { height: 100%; border-left: 1px dotted var(--muted-foreground); opacity: 0.6; }
.ruling.beat { border-left-style: solid; }
.delay { height: 100%; background: color-mix(in srgb, var(--muted-foreground) 20%, transparent); }
.leaning { height: 3px; background: var(--leather); }
.dot { width: 0.6rem; height: 0.6rem; border-radius: 50%; background: var(--leather); }

.cross {
  z-index: 1;
  width: 0.8rem;
  height: 0.8rem;
  background: light-dark(#2a1f1a, #fff);
  clip-path: polygon(15% 0, 50% 35%, 85% 0, 100% 15%, 65% 50%, 100% 85%, 85% 100%, 50% 65%, 15% 100%, 0 85%, 35% 50%, 0 15%);
}

.habit { height: 2.1rem; border-radius: 8px; background: color-mix(in srgb, var(--leather) 13%, transparent); }
.habit .dot { width: 0.85rem; height: 0.85rem; }
.habit .figure { top: calc(100% + 0.7rem); font-size: 0.75rem; font-variant-numeric: tabular-nums; }

.legend { display: flex; flex-wrap: wrap; gap: 0.2rem 1rem; justify-content: center; margin: 0; padding: 0; list-style: none; }
.legend li { display: flex; gap: 0.35rem; align-items: center; margin: 0; font-size: 0.78rem; }
.legend .delay { width: 0.6rem; height: 1rem; }
.legend .leaning { width: 1rem; }
