.evening { width: 74rem; max-width: calc(100vw - 1.5rem); max-height: calc(100dvh - 1.5rem); background: var(--panel); }

header { display: flex; flex-wrap: wrap; align-items: center; gap: 0.5rem; }
hgroup { flex: 1 1 18rem; }
h2 { font-size: 1.7rem; }
.won { color: var(--sun); }
.alert { margin-bottom: 0.75rem; }

.findings { display: grid; grid-template-columns: minmax(0, 5fr) minmax(0, 7fr); align-items: start; gap: 1.25rem; }
.verdicts { display: grid; gap: 0.45rem; }

figure { display: grid; gap: 0.4rem; margin: 0 0 0.4rem; font-size: 0.875rem; }
figure :global(canvas) { border-radius: 8px; }

@media (width < 60rem) {
  .findings { grid-template-columns: minmax(0, 1fr); }
}
