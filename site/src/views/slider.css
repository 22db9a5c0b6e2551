label { gap: 0.15rem; align-content: start; min-width: 0; }
input { width: 100%; }

.caption { display: flex; gap: 0.6rem; justify-content: space-between; font-weight: 600; white-space: nowrap; }
.disabled .caption { color: var(--muted-foreground); }

.words {
  overflow: hidden;
  color: var(--muted-foreground);
  font-variant-numeric: tabular-nums;
  font-weight: 400;
  text-overflow: ellipsis;
}
