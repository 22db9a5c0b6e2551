.count { color: var(--muted-foreground); font-family: var(--font-heading); border-radius: 6px; }
.count.beat { color: var(--foreground); font-weight: 700; }
.count.now { background: var(--primary); color: var(--primary-foreground); }

.voice { text-align: start; font-size: 0.85rem; font-weight: 600; }
.lean, .unit { color: var(--muted-foreground); font-size: min(0.75rem, 3.2cqi); font-weight: 400; }
.lean { font-variant-numeric: tabular-nums; }

footer { display: flex; flex-wrap: wrap; gap: 0.5rem 1rem; align-items: center; }
footer .hint { flex: 1 1 18rem; }
