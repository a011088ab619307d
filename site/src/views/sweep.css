.sweep {
  --row: 1.0625rem;
  display: grid;
  align-content: center;
  min-width: 0;
  min-height: calc(10 * var(--row) + 2.25rem);
  padding: 0 0.7rem;
  font-size: 0.75rem;
  line-height: 1.2;
}

.sweep > p { font-size: 0.875rem; text-align: center; }

header { display: flex; align-items: baseline; justify-content: space-between; gap: 0.5rem; white-space: nowrap; }
h3 { font-size: 0.9rem; }

.legend { display: flex; gap: 0.6rem; }
.legend :is(.ordered, .held)::before { content: ""; display: inline-block; height: 0.6rem; margin-inline-end: 0.25rem; }
.legend .ordered::before { width: 0.8rem; background: #ffffff38; }
.legend .held::before { width: 1.5px; background: #fff; }
.thatched :global(svg) { width: 0.75rem; height: 0.75rem; margin-inline: 0.15rem; color: var(--sun); vertical-align: -0.1rem; }

.rows { --row-background: var(--panel); min-width: 0; }
.stale :is(polygon, :global(td.figure)) { opacity: 0.45; }

.rows :global(table) { background: none; font-size: inherit; font-variant-numeric: tabular-nums; }
.rows :global(:is(th, td)) { height: var(--row); padding: 0 0.25rem; border: 0; font-size: inherit; line-height: 1.2; white-space: nowrap; }
.rows :global(th) { background: none; }
.rows :global(td.plot) { width: 100%; }
.rows :global(td.figure) { min-width: 2.6rem; text-align: end; }
.rows :global(th:nth-child(n + 3)) { text-align: end; }

button { display: block; min-height: 0; padding: 0; font: inherit; white-space: nowrap; }
button:disabled { color: var(--muted-foreground); opacity: 1; }

.axis { position: relative; height: 1.2em; }
.axis span { position: absolute; translate: -50%; }

svg[preserveAspectRatio] { display: block; width: 100%; height: calc(var(--row) - 1px); overflow: visible; border-bottom: 1px solid var(--border); }
rect { fill: #ffffff38; }
polygon { fill: var(--building); }
line { stroke: #fff; stroke-width: 1.5; vector-effect: non-scaling-stroke; }

/* A finger needs taller rows. */
@media (width < 60rem) {
  .sweep { --row: 1.75rem; }
}
