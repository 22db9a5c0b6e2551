.mixer { display: grid; grid-template-columns: minmax(0, 1fr); gap: 0.6rem 1.4rem; align-items: center; }
.mixer > label { gap: 0.15rem; font-weight: 600; }
select { width: 100%; font-weight: 400; }

@container (width > 38rem) {
  .mixer { grid-template-columns: 8rem minmax(0, 4fr) minmax(12.5rem, 3fr); }
}

/* Its room is kept while it's empty, so that the grid doesn't jump as a slider is dragged. */
.notice { min-height: 1lh; margin-block: -0.4rem -0.3rem; color: var(--primary-text); }
