@import "stet/look";

@palette { color: #f2b544; gray: warm }

:root {
  --font-heading: "Iowan Old Style", "Palatino Linotype", Palatino, Georgia, serif;
  --radius: 10px;
  --gutter: 0.75rem;
  --sun: #ffc95e;
  --panel: #252030;
}

html, body, .game { background: #17141f; }

.game {
  --background: var(--panel);
  --card: var(--panel);
  --popover: var(--panel);
  --secondary: #3a3348;
  --muted: #322b40;
  --accent: #453c56;
  --border: #3d3550;
}

:root:has(:modal) { overflow: hidden; }

h1, h2, h3, p { margin: 0; }
h2, h3 { font-family: var(--font-heading); }
canvas { display: block; width: 100%; }
input[type="range"] { accent-color: var(--sun); }

/* Each customer has one color, on the sundial, on its order and in the report. */
:root { --building: #cfa14e; }
.for-bathhouse { --building: #5fd0b8; }
.for-bakery { --building: #ff9466; }
.for-dairy { --building: #d5b8ff; }
.for-laundry { --building: #86bcff; }

/* The page is no wider than lets the picture and the bench fit in the window's height. */
.game { --game-width: min(100vw, max(64rem, 190dvh - 17.5rem)); max-width: var(--game-width); margin-inline: auto; padding: 0 1rem var(--gutter); }

.masthead { display: flex; flex-wrap: wrap; align-items: center; gap: 0.4rem 1rem; padding-block: 0.6rem; }
.masthead h1 { display: flex; flex: 1; align-items: center; gap: 0.6rem; font-size: 1.35rem; white-space: nowrap; }
.masthead h1 svg { width: 1.8rem; height: 1.8rem; color: var(--sun); }
.masthead [role="tablist"] { margin: 0; }
.tools { display: flex; }
.won-mark { color: var(--sun); }

.damage { display: flex; align-items: center; gap: 1rem; margin: 0 0 var(--gutter); }
.damage p { flex: 1; }

main > [role="tabpanel"] { margin: 0; padding: 0; }
.table { display: grid; grid-template: auto 1fr / minmax(0, 1fr) 20rem; gap: var(--gutter); }
.table > * { margin: 0; }
.table > aside { grid-area: 1 / 2 / span 2; }
.under { display: flex; flex-wrap: wrap; align-content: start; gap: var(--gutter); }
.under > fieldset { flex: 1 1 30rem; }
.under > section { flex: 3 1 21rem; }
.panel { border-radius: var(--radius); background: var(--panel); }
.scene { overflow: hidden; }

/* A toast has a button only so that news.stet can end it. */
.toast button:empty { display: none; }

/* In its usual corner a toast would hide "Run the day", so it stands over the title. */
@media (width >= 60rem) {
  .toasts {
    --toasts-inset: -0.25rem auto auto calc(50vw - var(--game-width) / 2 + 1rem);
    width: calc(var(--game-width) - 39rem);
  }

  .toast { min-height: 3rem; padding-block: 0.25rem; font-size: 0.8rem; line-height: 1.25; }
}

@media (width < 60rem) {
  .game { padding-inline: 0.5rem; }
  .table { grid-template-columns: minmax(0, 1fr); }
  .table > aside { grid-area: auto; }
  .masthead { column-gap: 0; }
  .tools { margin-inline-start: auto; }
}

/* On a phone, the town stays in sight while the controls scroll under it. */
@media (width < 60rem) and (orientation: portrait) {
  html { scroll-padding-top: calc(53vw + 5rem); }
  .scene { position: sticky; top: 0; z-index: 1; box-shadow: 0 0 0 0.5rem #17141f; }
}
