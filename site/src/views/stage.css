.stage {
  overflow: hidden;
  border: 1px solid var(--rule);
  border-radius: 14px;
  background: var(--sheet);
}
@media (width >= 56rem) and (height >= 39rem) {
  .stage { position: sticky; top: 1rem; }
}

@media (32rem <= width < 56rem) {
  .stage { display: grid; grid-template-columns: minmax(0, 19rem) minmax(16rem, 1fr); align-items: center; }
}

.controls { display: grid; gap: 0.7rem; padding: 0.9rem 1.1rem; }
.play { min-height: 3rem; font-size: 1.1rem; }
.segmented { display: grid; grid-template-columns: 1fr 1fr; width: 100%; }

@media (width >= 56rem) {
  .listen { display: none; }
}
