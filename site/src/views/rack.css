.rack { display: grid; grid-template-columns: repeat(auto-fill, minmax(11.5rem, 1fr)); gap: 0.6rem; }

.pair {
  display: grid;
  grid-template-columns: 3.4rem minmax(0, 1fr);
  gap: 0.4rem 0.6rem;
  align-items: center;
  padding: 0.55rem 0.65rem;
  border: 2px solid var(--rule);
  border-radius: 12px;
  text-align: start;
  cursor: pointer;
}
.pair:hover { border-color: color-mix(in srgb, var(--leather) 50%, var(--rule)); }
.pair.partner { border-color: var(--leather); border-style: dashed; }
.pair[aria-pressed="true"] {
  border-color: var(--leather);
  background: color-mix(in srgb, var(--leather) 13%, transparent);
}

.add {
  display: flex;
  gap: 0.5rem;
  align-items: center;
  justify-content: center;
  min-height: 4.5rem;
  border-radius: 12px;
  background: #27565a;
  color: #fbf0dc;
  font: 700 1.1rem var(--font-heading);
  cursor: pointer;
}
.add:hover { background: #316b70; }

.label { display: grid; line-height: 1.25; }
.label strong { overflow: hidden; text-overflow: ellipsis; white-space: nowrap; }
.label small { color: var(--muted-foreground); }

.shoe { width: 100%; height: auto; filter: drop-shadow(0 0 0.7px light-dark(#3a2a22, #e7d5b3)); }
.footprints { grid-column: 1 / -1; width: 100%; height: 0.9rem; }
.footprints path { stroke: var(--muted-foreground); stroke-opacity: 0.45; }
.footprints circle { fill: var(--leather); }

@container (width < 48rem) {
  .rack { grid-template-columns: repeat(auto-fit, minmax(8rem, 1fr)); }
  .pair { grid-template-columns: minmax(0, 1fr); justify-items: center; text-align: center; }
  .shoe { width: 3.4rem; }
  .label { max-width: 100%; }
}
