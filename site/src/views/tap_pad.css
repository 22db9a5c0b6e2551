.pad {
  display: grid;
  gap: 1.1rem;
  justify-items: center;
  padding: 1.4rem clamp(0.7rem, 4cqi, 2rem);
  border-radius: 14px;
  background: #27565a;
  color: #fbf0dc;
  cursor: pointer;
  touch-action: none;
  user-select: none;
  -webkit-user-select: none;
  -webkit-tap-highlight-color: transparent;
}
.pad > * { pointer-events: none; }
.progress { font: 700 1.5rem var(--font-heading); }

.counts { display: flex; gap: 1.5cqi; align-items: center; font: 1.2rem var(--font-heading); }
.beat {
  display: grid;
  place-items: center;
  width: min(14cqi, 4.5rem);
  aspect-ratio: 1;
  border: 2px solid #fbf0dc55;
  border-radius: 50%;
  font-size: min(7cqi, 2.2rem);
  font-weight: 700;
}
.now { background: #f0c760; color: #2e211b; }
.count-in .now { background: #a9d4cf; }

.shoe { width: 9rem; height: auto; transform-origin: 15% 95%; }
@media (prefers-reduced-motion: no-preference) {
  .shoe { rotate: -14deg; animation: tap 0.22s ease-in; }
}
@keyframes tap {
  from { rotate: 0deg; }
}

.tape { position: relative; width: 100%; height: 2rem; border-radius: 6px; background: #1c4145; }
.tape i { position: absolute; top: 0; height: 100%; }
.bar-line { border-left: 1px solid #fbf0dc77; }
.played { left: 0; border-radius: 6px; background: #fbf0dc22; }
.tape .tapped { top: 25%; width: 3px; height: 50%; border-radius: 2px; background: #f0c760; translate: -50%; }
