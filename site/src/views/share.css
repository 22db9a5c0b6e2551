.link-row { display: grid; grid-template-columns: minmax(0, 1fr) auto; gap: 0.5rem; }
footer { display: flex; flex-wrap: wrap; gap: 0.5rem; justify-content: space-between; }
