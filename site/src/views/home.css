.home {
  --row-height: clamp(2rem, 6.2vh, 3.4rem);
  --board: 5px;
  --floor-height: 5.6rem;
  background: var(--wall);
  border-radius: 1.25rem;
  overflow: hidden;
}

header {
  display: flex;
  flex-wrap: wrap;
  justify-content: space-between;
  gap: 0.5rem 1rem;
  padding: 1.4rem 1.6rem 1.2rem;
}

.outlook h2 { font-size: 2rem; line-height: 1.15; }
.outlook p { color: var(--muted-foreground); margin: 0.2rem 0 0; overflow-wrap: anywhere; }
.outlook:is(.over, .too_big, .left_over) h2 { color: var(--destructive); }
.outlook.fits h2 { color: var(--success); }

.legend {
  --hue: var(--keep);
  display: flex;
  gap: 0.9rem;
  align-self: start;
  margin: 0.6rem 0 0;
  padding: 0;
  font-size: 0.8rem;
}

.legend li { display: flex; align-items: center; gap: 0.35rem; margin: 0; }
.legend .block { width: 0.85rem; height: 0.85rem; }

.room {
  display: grid;
  grid-template-columns: repeat(5, minmax(0, 1fr));
  gap: 3.5%;
  padding: 0 4%;
  /* The floor starts at the cabinets' feet, and is as deep as their captions need. */
  background: linear-gradient(transparent calc(7 * var(--row-height) + 2.4 * var(--board)), var(--floor) 0);
}

.cabinet { margin: 0; }

.drawing {
  position: relative;
  height: calc(7 * var(--row-height));
  margin: 0 var(--board) calc(2.4 * var(--board));
}

.frame {
  position: absolute;
  inset: calc(3 * var(--row-height) - var(--board)) calc(-1 * var(--board)) 0;
  border-inline: var(--board) solid var(--wood);
  border-radius: 3px;
  background: repeating-linear-gradient(to top, var(--wood) 0 var(--board), var(--card) var(--board) var(--row-height));
}

/* These are the cabinet's feet. */
.frame::after {
  content: "";
  position: absolute;
  inset: 100% 6% auto;
  height: calc(2.4 * var(--board));
  border-inline: calc(1.6 * var(--board)) solid var(--wood);
}

.missing .frame { background: none; border: 2px dashed var(--input); }
.missing .frame::after { display: none; }

.ornament {
  position: absolute;
  bottom: calc(4 * var(--row-height) + 1px);
  right: 12%;
  width: var(--row-height);
  height: var(--row-height);
  color: var(--hue);
  stroke-width: 1.4;
  animation: arrive 0.5s ease-out;
}

.block {
  --shade: var(--hue);
  --seam: color-mix(in oklab, var(--shade), black 30%);
  border: 1px solid var(--seam);
  border-radius: 3px 3px 1px 1px;
  background: var(--shade);
  color: var(--card);
}

.block.waiting {
  --seam: color-mix(in oklab, var(--shade) 70%, var(--card));
  background: color-mix(in oklab, var(--shade) 26%, var(--card));
  color: var(--hue);
}

.block.boxed { --shade: #d5ab72; color: #5c4018; }

.block.current {
  --seam: #7d5a00;
  background: #ffd34d;
  color: #4a3500;
  z-index: 1;
  box-shadow: 0 0 0.8rem #ffc400;
}

.drawing .block {
  position: absolute;
  bottom: calc(var(--row) * var(--row-height) + var(--board));
  height: calc((var(--row-height) - var(--board)) * var(--tall, 0.92));
  display: grid;
  place-content: center;
  overflow: hidden;
  background-image: linear-gradient(to left, var(--seam) 1px, transparent 0);
  background-size: calc((100% + 1px) / var(--pieces)) 100%;
  transition: left 0.45s, width 0.45s, background-color 0.45s;
  animation: arrive 0.45s ease-out;
}

.look-1 { --tall: 0.72; --shade: color-mix(in oklab, var(--hue), white 16%); }
.look-2 { --tall: 0.84; --shade: color-mix(in oklab, var(--hue), black 14%); }
.look-3 { --tall: 0.64; }

/* The pile has no shelves, so its rows rest on each other, a little askew. */
.drawing .outside {
  height: var(--row-height);
  rotate: calc((var(--row) - 4) * (5.5 - var(--row)) * 2.5deg);
}

figcaption {
  display: grid;
  align-content: center;
  box-sizing: border-box;
  min-height: var(--floor-height);
  margin: 0;
  padding-block: 0.3rem;
  text-align: center;
  line-height: 1.3;
  color: var(--foreground);
}

figcaption .kind { font-weight: 600; font-size: 0.9rem; }
figcaption strong { font: 600 1.35rem var(--font-heading); }
.over figcaption :is(strong, small) { color: var(--destructive); }

.piles { font-size: 0.85rem; overflow-wrap: anywhere; }

@media (width < 60rem) {
  .home { --row-height: max(0.9rem, 3.9vw); --board: 2px; --floor-height: 3.6rem; }
  header { padding: 0.7rem 1rem 0.5rem; }
  .outlook h2 { font-size: 1.25rem; }
  .outlook p { font-size: 0.8rem; }
  .legend, .block :global(svg) { display: none; }
  figcaption .kind, figcaption small { font-size: 0.7rem; }
  figcaption strong { font-size: 0.95rem; }
}
