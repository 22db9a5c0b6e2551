hgroup { display: flex; flex: 1 1 0; flex-flow: row wrap; gap: 0 0.7rem; align-items: baseline; min-width: 0; }
h2 { margin: 0; outline: none; }
.extent { flex-grow: 1000; margin: 0; }
.tools { display: flex; flex-wrap: wrap; gap: 0.4rem; }
.even { justify-self: start; }

@container (width <= 38rem) {
  .tools { order: 1; width: 100%; }
  .close { align-self: start; }
}
