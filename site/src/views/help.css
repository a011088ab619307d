.help { width: 56rem; max-width: calc(100vw - 1.5rem); }
h2 { font-size: 1.5rem; }
b { color: var(--sun); }

.pages { display: flex; flex-wrap: wrap; align-items: start; gap: 2rem; }
.stack { flex: 3 1 18rem; font-size: 1.02rem; }
.keys { display: grid; flex: 2 1 12rem; gap: 0.6rem; font-size: 0.85rem; }
.keys > * { margin: 0; }
