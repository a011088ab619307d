.replays { min-width: 0; margin-bottom: 0.4rem; }
.replays :global([role="tabpanel"]) { margin: 0; padding: 0.5rem 0 0; }

.screen { position: relative; overflow: hidden; border-radius: 8px; }
time { position: absolute; top: 0.5rem; left: 0.5rem; padding: 0 0.5rem; border-radius: 5px; background: #0009; font-weight: 700; font-variant-numeric: tabular-nums; }
time.smoking { background: #c22b1f; }

.blame { margin-block: 0.5rem; font-size: 0.875rem; }
