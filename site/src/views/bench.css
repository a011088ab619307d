.bench {
  display: grid;
  grid-template-columns: minmax(0, 2fr) minmax(0, 3fr);
  gap: var(--gutter);
  min-width: 0;
  container-type: inline-size;
  margin: 0;
  padding: 0;
  border: 0;
  align-items: stretch;
  align-content: stretch;
}

.supplies { display: grid; grid-template: 1fr auto / minmax(0, 1fr); gap: 0.3rem; }

.drawer {
  display: flex;
  flex-wrap: wrap;
  justify-content: center;
  min-height: 8.5rem;
  padding: 0.2rem;
  border: 6px solid #6b4529;
  border-radius: var(--radius);
  background: radial-gradient(#5d1f2e, #38111d);
  box-shadow: inset 0 3px 12px #000a;
}

.drawer button {
  display: flex;
  flex: 1 0 33%;
  flex-direction: column;
  align-items: center;
  justify-content: center;
  gap: 0;
  padding: 0.2rem 0;
  border-radius: 6px;
  font-size: 0.8rem;
  line-height: 1.2;
  text-align: center;
}

.drawer button:hover { background: #fff1; }
.drawer button[aria-pressed="true"] { box-shadow: inset 0 0 0 1.5px var(--sun); }
.drawer small { color: #dbb4b4; font-size: 0.7rem; }

.drawer svg { width: 88%; height: 4.4rem; }
.drawer:has(> :nth-child(4)) svg { height: 2.2rem; }

polygon { fill: #beebff70; stroke: #e0ac48; stroke-width: 0.35; }
polygon.smoked { fill: #120a0acc; }
.mounted polygon { fill: #0004; stroke: #dbb4b480; stroke-width: 0.2; stroke-dasharray: 0.7; }

.controls { display: grid; grid-template-columns: 1fr 1fr; align-content: center; gap: 0.6rem 1.4rem; padding: 0.6rem 1rem; }
.controls > p { grid-column: 1 / -1; text-align: center; }

header { display: flex; flex-wrap: wrap; grid-column: 1 / -1; align-items: baseline; gap: 0 0.7rem; }
header button { margin-inline-start: auto; }

.slider { display: flex; flex-wrap: wrap; justify-content: space-between; font-size: 0.85rem; }
.slider :global(input) { width: 100%; }

/* Beside the chart, the bench is narrow and has no height to spare. */
@media (width >= 44rem) {
  @container (width < 41rem) {
    .drawer button { flex-basis: 50%; font-size: 0.72rem; white-space: nowrap; }
    .drawer svg { height: 2.7rem; }
    .drawer:has(> :nth-child(4)) svg { height: 1.15rem; }
    .controls { grid-template-columns: minmax(0, 1fr); gap: 0; padding: 0 0.8rem; line-height: 1.2; }
    header small { order: 1; width: 100%; margin-bottom: 0.3rem; }
  }
}

@media (width < 44rem) {
  .bench, .controls { grid-template-columns: minmax(0, 1fr); }
  .drawer { min-height: 0; }
  .borrow { min-height: 2.25rem; }
  .drawer svg { height: 2.2rem; }
  header small { order: 1; width: 100%; }
}
