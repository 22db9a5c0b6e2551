@import "stet/look";

@palette { color: #9c3d24; gray: warm }

:root {
  --font-heading: "Iowan Old Style", "Palatino Linotype", Palatino, Georgia, "Liberation Serif", serif;
  --radius: 10px;
  --paper: light-dark(#f6eddd, #1c1714);
  --sheet: light-dark(#fffaf1, #28211d);
  --rule: light-dark(#e0d0b6, #463a32);
}

html, body { background: var(--paper); }
:root:has(:modal) { overflow: hidden; }
p { margin: 0; }
h2, h3 { margin: 0; font-family: var(--font-heading); overflow-wrap: anywhere; }

.page { max-width: 82rem; margin-inline: auto; padding: 1rem clamp(0.6rem, 2vw, 1.5rem) 3rem; }

.masthead {
  display: flex;
  flex-wrap: wrap;
  gap: 0.5rem 1rem;
  align-items: center;
  justify-content: space-between;
  margin-bottom: 1rem;
}
.masthead h1 { font-size: clamp(1.5rem, 3vw, 2.1rem); line-height: 1.15; }

main { display: grid; grid-template-columns: minmax(0, 1fr); gap: 1rem; align-items: start; }
@media (width >= 56rem) {
  main { grid-template-columns: clamp(17rem, 29vw, 24rem) minmax(0, 1fr); }
}

.bench { display: grid; grid-template-columns: minmax(0, 1fr); gap: 1rem; }

.panel {
  container-type: inline-size;
  display: grid;
  grid-template-columns: minmax(0, 1fr);
  gap: 0.7rem;
  padding: 0.85rem clamp(0.7rem, 2vw, 1.1rem);
  border: 1px solid var(--rule);
  border-radius: 14px;
  background: var(--sheet);
}
.panel > header { display: flex; flex-wrap: wrap; gap: 0.4rem 0.8rem; align-items: center; }
.panel h2 { margin-inline-end: auto; font-size: 1.25rem; }

/* Each voice has a color, which tints its steps in the grid and in a song's bars. */
.bell { --voice: light-dark(#b7800c, #e6b545); }
.piano { --voice: light-dark(#c4513d, #ee8a72); }
.bass { --voice: light-dark(#8a4a8f, #c78fcd); }
.cymbal { --voice: light-dark(#23827d, #5cc2ba); }
.brush { --voice: light-dark(#4470b3, #86abe6); }
.stomp { --voice: light-dark(#63493b, #c4a794); }
.tinted { background: color-mix(in srgb, var(--voice) 6%, transparent); }
.tinted.beat { background: color-mix(in srgb, var(--voice) 13%, transparent); }
.tinted.now { background: color-mix(in srgb, var(--voice) 26%, transparent); }

dialog { background: var(--sheet); }
dialog h2 { font-size: 1.5rem; }

.hint { color: var(--muted-foreground); font-size: 0.85rem; }

/* The notice of a failed save would cover the toast that says what became of a link. */
body:has(#notices p) { --toasts-bottom: 5rem; }
.toasts { --toasts-inset: auto 1rem var(--toasts-bottom, 1rem) auto; }
