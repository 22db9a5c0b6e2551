/* Only this scrolls, so the buttons below it stay in view. It reaches to the dialog's edges, which
   leaves room for a scroll bar and for focus rings. */
.account {
  display: grid;
  grid-template-columns: minmax(0, 1fr);
  gap: 0.9rem;
  overflow-y: auto;
  margin-inline: calc(-1 * var(--inset));
  padding: 0 var(--inset) 0.9rem;

  /* A shadow along the bottom says that there's more. It's covered once the end is reached. */
  background:
    linear-gradient(var(--sheet), var(--sheet)) bottom / 100% 1rem no-repeat local,
    linear-gradient(transparent, color-mix(in srgb, var(--foreground) 22%, transparent)) bottom / 100% 1rem no-repeat;
}

h2 { outline: none; }
footer { display: flex; flex-wrap: wrap; gap: 0.5rem; justify-content: end; padding-top: 0.9rem; }

.step-out, .readings { display: flex; flex-wrap: wrap; gap: 0.4rem 1rem; align-items: center; }
.step-out p, .readings p { flex: 1 1 18rem; }
@container (width <= 38rem) {
  .readings .segmented { display: grid; grid-template-columns: repeat(3, minmax(0, 1fr)); width: 100%; }
  .readings button { padding-inline: 0; }
}

form {
  display: flex;
  flex-flow: row wrap;
  gap: 0.8rem 1rem;
  align-items: end;
  max-width: none;
  padding-top: 0.9rem;
  border-top: 1px solid var(--rule);
}
form label { flex: 1 1 8rem; gap: 0.15rem; font-weight: 600; }
form input { width: 100%; font-weight: 400; }
form footer { margin: 0 0 0 auto; padding: 0; border: 0; }

.swatches { display: flex; gap: 0.45rem; padding: 0.2rem; }
.swatch { width: 1.6rem; height: 1.6rem; min-height: 0; border-radius: 50%; cursor: pointer; }
.swatch[aria-pressed="true"] { box-shadow: 0 0 0 2px var(--sheet), 0 0 0 4px var(--foreground); }
