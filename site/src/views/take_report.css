.report { display: grid; grid-template-columns: minmax(0, 1fr); gap: 1rem 1.5rem; align-items: start; }
@container (width > 38rem) {
  .report { grid-template-columns: minmax(0, 1fr) 15.5rem; }
}

.drawing, .findings { display: grid; grid-template-columns: minmax(0, 1fr); gap: 0.6rem; }

dl { display: flex; gap: 0.5rem 1.5rem; margin: 0; }
dt { color: var(--muted-foreground); font-size: 0.8rem; font-weight: 400; }
dd { margin: 0; font: 700 1.25rem var(--font-heading); white-space: nowrap; }

.rejected { max-height: 8.5rem; overflow-y: auto; margin: 0; padding: 0; font-size: 0.8rem; list-style: none; }
.rejected li { margin: 0 0 0.2rem; padding-inline-start: 1.1rem; text-indent: -1.1rem; }
.rejected li::before { content: "✕" / ""; display: inline-block; width: 1.1rem; text-indent: 0; }
