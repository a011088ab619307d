.stage { position: relative; container-type: inline-size; user-select: none; touch-action: manipulation; }
.can-grab { cursor: grab; }
.grabbing { cursor: grabbing; }

.coach {
  position: absolute;
  top: 4%;
  right: 2%;
  padding: 0.3em 0.9em;
  border-radius: 2em;
  background: #14101fb0;
  font: italic max(0.75rem, 1.8cqw) var(--font-heading);
  pointer-events: none;
}

.signs { margin: 0; padding: 0; list-style: none; pointer-events: none; }

.signs li {
  position: absolute;
  top: 92.7%;
  display: grid;
  translate: -50%;
  color: #bfae98;
  font-size: 1.35cqw;
  line-height: 1.25;
  text-align: center;
  white-space: nowrap;
}

.signs .customer { color: var(--building); font-weight: 700; }
.signs small { color: #f3e9da; font-size: 0.92em; font-weight: 400; font-variant-numeric: tabular-nums; }
.signs .risky { color: #ff7a6b; font-weight: 700; }

@container (width < 36rem) {
  .signs { height: 0.8rem; }
  .signs li { top: calc(100% - 1.6rem); font-size: 0.6rem; }
  .signs li:not(.customer) > :not(.risky) { visibility: hidden; }
}
