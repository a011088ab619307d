.sundial { display: flex; align-items: center; gap: 1rem; padding: 0.45rem 1rem; }

time { width: 3.2em; font: 700 1.25rem var(--font-heading); font-variant-numeric: lining-nums tabular-nums; }
small { width: 9rem; text-align: end; }

.track { flex: 1; }
.track :global(input) { display: block; width: 100%; }

/* The margin is half the slider's thumb, so that the marks line up with its middle. */
.hours { position: relative; height: 9px; margin-inline: 8px; }
.hours span { position: absolute; height: 4px; border-radius: 2px; background: var(--building); }

/* The dairy's hours overlap the bakery's. */
.hours .for-dairy { top: 5px; }
