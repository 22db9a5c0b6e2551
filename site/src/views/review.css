h2 { font-size: 1.5rem; outline: none; }
footer { display: flex; flex-wrap: wrap; gap: 0.5rem; justify-content: end; }
