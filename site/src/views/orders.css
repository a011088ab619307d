.orders { display: flex; flex-direction: column; gap: 0.7rem; padding: 1rem; font-size: 0.875rem; }

h2 { font-size: 1.45rem; }
.story { color: #e3d6c3; font: italic 0.98rem / 1.35 var(--font-heading); }

ul { display: grid; gap: 0.45rem; margin: 0; padding: 0; list-style: none; }
li { margin: 0; }
li button { display: block; width: 100%; padding: 0; border-radius: 8px; }
li button:disabled { opacity: 1; }
li button:enabled:hover { background: #fff1; }

/* A card is as tall with a forecast as with a run's tally, so that the buttons keep their places. */
.order {
  display: grid;
  grid-template-columns: auto 1fr;
  gap: 0.2rem 0.5rem;
  padding: 0.35rem 0.6rem;
  border-radius: 8px;
  background: #ffffff0d;
  font-size: 0.8rem;
  font-variant-numeric: tabular-nums;
  line-height: 1.25;
  text-align: start;
}

.heading, .result { display: flex; grid-column: 1 / -1; align-items: baseline; gap: 0.4rem; white-space: nowrap; }
.order strong { color: var(--building); font-size: 0.9rem; }
.wish { font-size: 0.75rem; white-space: normal; }
.hours, .last-run { margin-inline-start: auto; }
.wanted { grid-area: 4 / 1; white-space: nowrap; }
.worth { grid-area: 4 / 2; text-align: end; }
.stale :is(.forecast, .fill) { opacity: 0.45; }

/* In the report, the tally and the range share a line. */
:global(dialog) .result { grid-column: 1; }
:global(dialog) .wanted { grid-area: 3 / 2; text-align: end; }

.gauge { position: relative; grid-column: 1 / -1; height: 7px; border-radius: 4px; background: #0007; }
.fill { display: block; height: 100%; border-radius: inherit; background: var(--building); }
.mark { position: absolute; inset-block: -3px; width: 2px; background: #fff; }

.thatch { display: grid; grid-template-columns: auto 1fr; gap: 0.5rem; }
.thatch > :global(svg) { margin-top: 0.15rem; color: #ff9466; }

details p { margin-top: 0.3rem; }

.run { display: flex; gap: 0.5rem; margin-top: auto; }
.run button { min-width: 5rem; min-height: 2.9rem; font-size: 1rem; }
.run .primary { flex: 1; font-weight: 700; }

/* If the window is tall enough for the town, the buttons stay in sight, even under a list of smoke. */
@media (width >= 60rem) and (height >= 30rem) {
  .run { position: sticky; bottom: 0; margin-bottom: -0.5rem; padding-block: 0.5rem; background: var(--panel); }
}
