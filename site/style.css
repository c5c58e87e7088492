@import "stet/look";

@palette { color: #2f6b57; gray: warm }

:root {
  --font-heading: "Iowan Old Style", "Palatino Linotype", Palatino, Georgia, "Liberation Serif", serif;
  --font-size: 15px;
  --radius: 0.6rem;
  --background: light-dark(#fdfaf4, #181613);
  --wall: light-dark(#f6eedf, #25211b);
  --floor: light-dark(#ecdfc8, #322a20);
  --wood: light-dark(#8a6642, #94744f);
  --keep: light-dark(#2f6b57, #7cc7a9);
  --sell: light-dark(#2d5f9a, #8db8ee);
  --give: light-dark(#a33f68, #ee9bbc);
  --box: light-dark(#85591b, #dcb47a);
}

/* Each kind of storage and each verdict has one color, wherever it appears. */
[data-kind="closet"] { --hue: light-dark(#7561ab, #ad9be0); }
[data-kind="shelves"] { --hue: light-dark(#287f82, #66bfc1); }
[data-kind="kitchen"] { --hue: light-dark(#b95c35, #e8956f); }
[data-kind="drawers"] { --hue: light-dark(#5f8037, #a0c272); }
[data-kind="utility"] { --hue: light-dark(#4a70a3, #8aaddb); }
[data-verdict="keep"] { --hue: var(--keep); }
[data-verdict="sell"] { --hue: var(--sell); }
[data-verdict="give"] { --hue: var(--give); }
[data-verdict="box"] { --hue: var(--box); }

h1, h2 { font-family: var(--font-heading); letter-spacing: -0.01em; }
h1 { font-size: 1.9rem; }
h2 { font-size: 1.35rem; }

/* A screen that has the picture of the home beside it. On a phone, the picture goes first. */
.beside-home {
  display: grid;
  grid-template-columns: 27rem minmax(0, 1fr);
  grid-template-rows: auto 1fr;
  gap: 1.25rem 1.75rem;
  align-items: start;
}

.beside-home > :first-child { grid-row: span 2; }

.screen > header {
  display: flex;
  flex-wrap: wrap;
  justify-content: space-between;
  align-items: center;
  gap: 0.75rem;
}

.panel {
  padding: 1.4rem;
  border: 1px solid var(--border);
  border-radius: 1.25rem;
  background: var(--card);
  box-shadow: 0 0.6rem 1.6rem -0.8rem #5a3c1433;
  overflow-wrap: anywhere;
}

.panel header { display: flex; align-items: center; gap: 1rem; animation: arrive 0.35s ease-out; }
.panel h1 { margin: 0.1rem 0 0; line-height: 1.1; }

button.tinted {
  border: 1px solid color-mix(in oklab, var(--hue) 40%, var(--card));
  background: color-mix(in oklab, var(--hue) 10%, var(--card));
  color: var(--hue);
  font-weight: 600;
}

button.tinted:hover {
  border-color: var(--hue);
  background: color-mix(in oklab, var(--hue) 18%, var(--card));
}

dialog.roomy { width: 38rem; max-width: calc(100vw - 1rem); }

.tools { display: flex; flex: none; align-items: center; gap: 0.1rem; }

.eyebrow {
  margin: 0;
  font: 600 0.75rem/1.4 var(--font-sans);
  letter-spacing: 0.06em;
  text-transform: uppercase;
  color: var(--hue, var(--muted-foreground));
}

.emblem {
  flex: none;
  display: inline-grid;
  place-content: center;
  width: 2em;
  height: 2em;
  border-radius: 28%;
  color: var(--hue);
  background: color-mix(in oklab, var(--hue) 14%, var(--card));
}

.emblem svg { width: 1.15em; height: 1.15em; }
.emblem.large { font-size: 2.1rem; }
.emblem.large svg { stroke-width: 1.4; }

@media (width < 60rem) {
  .beside-home { grid-template-columns: minmax(0, 1fr); grid-template-rows: none; gap: 0.75rem; }
  .beside-home > .home { order: -1; }
  .panel { padding: 1rem; }
  .emblem.large { font-size: 1.5rem; }
  h1 { font-size: 1.5rem; }
}

@media print {
  :root { --background: white; }
  /* Not every browser breaks pages inside a grid. */
  .shell, .stack { display: block; }
  .screen-only { display: none !important; }
}

@keyframes arrive {
  from { opacity: 0; translate: 0 -0.6rem; }
}

@media (prefers-reduced-motion: reduce) {
  * { animation: none !important; transition: none !important; }
}
