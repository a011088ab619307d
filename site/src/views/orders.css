.orders { display: flex; flex-direction: column; gap: 0.7rem; padding: 1rem; font-size: 0.875rem; }

h2 { font-size: 1.45rem; }
.story { color: #e3d6c3; font: italic 0.98rem / 1.35 var(--font-heading); }

ul { display: grid; gap: 0.45rem; margin: 0; padding: 0; list-style: none; }
li { margin: 0; }
li button { display: block; width: 100%; padding: 0; border-radius: 8px; }
li button:disabled { opacity: 1; }
li button:enabled:hover { background: #fff1; }

.order {
  display: grid;
  grid-template-columns: 1fr auto;
  gap: 0.3rem 0.5rem;
  padding: 0.5rem 0.7rem;
  border-radius: 8px;
  background: #ffffff0d;
  font-size: 0.85rem;
  font-variant-numeric: tabular-nums;
  line-height: 1.25;
  text-align: start;
}

.order strong { color: var(--building); font-size: 0.95rem; }
.hours, .tally { text-align: end; }

.gauge { position: relative; grid-column: 1 / -1; height: 7px; border-radius: 4px; background: #0007; }
.fill { display: block; height: 100%; border-radius: inherit; background: var(--building); }
.mark { position: absolute; inset-block: -3px; width: 2px; background: #fff; }

.thatch { display: grid; grid-template-columns: auto 1fr; gap: 0.5rem; }
.thatch > :global(svg) { margin-top: 0.15rem; color: #ff9466; }

details p { margin-top: 0.3rem; }

.run { display: flex; gap: 0.5rem; margin-top: auto; }
.run button { min-width: 5rem; min-height: 2.9rem; font-size: 1rem; }
.run .primary { flex: 1; font-weight: 700; }
