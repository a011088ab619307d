.charts { min-width: 0; }
.charts :global(td) { padding-block: 0.3rem; }
.charts :global(td.chart-cell) { width: 100%; }

.chart { flex: 1; width: 100%; min-width: 12rem; }
svg { display: block; width: 100%; height: 3rem; }
svg * { vector-effect: non-scaling-stroke; }
rect { fill: #ffffff24; }
polygon { fill: var(--building); opacity: 0.85; }
polyline { fill: none; stroke: #fff; stroke-dasharray: 2 2; }
line { stroke: #ff5a4d; stroke-width: 2; }

/* Only the bottom chart has its hours written out, until the rows become cards. */
.axis { position: relative; display: none; height: 1rem; color: var(--muted-foreground); font-size: 0.7rem; }
.axis span { position: absolute; translate: -50%; white-space: nowrap; }
.charts :global(tr:last-child) .axis { display: block; }

.legend { display: flex; flex-wrap: wrap; justify-content: center; gap: 0.2rem 1.2rem; margin-top: 0.6rem; font-size: 0.8rem; }
.legend span::before { content: ""; display: inline-block; width: 1rem; height: 0.7rem; margin-inline-end: 0.4rem; }
.legend .received::before { background: var(--building); }
.legend .bare::before { height: 0.3rem; border-top: 1px dashed #fff; }
.legend .ordered::before { background: #ffffff24; }
.legend .smoked::before { width: 2px; background: #ff5a4d; }

@media (width < 40rem) {
  .axis { display: block; }
  .charts :global(td.chart-cell) { flex: 1 0 100%; }
}
