@import "stet/look";

@palette { color: #2f6b57; gray: warm }

:root {
  --font-heading: "Iowan Old Style", "Palatino Linotype", Palatino, Georgia, "Liberation Serif", serif;
  --font-size: 15px;
  --radius: 0.6rem;
  --background: light-dark(#fdfaf4, #181613);
  --wall: light-dark(#f6eedf, #25211b);
  --floor: light-dark(#ecdfc8, #322a20);
  --wood: light-dark(#8a6642, #94744f);
  --keep: light-dark(#2f6b57, #7cc7a9);
  --sell: light-dark(#2d5f9a, #8db8ee);
  --give: light-dark(#a33f68, #ee9bbc);
  --box: light-dark(#85591b, #dcb47a);
}

/* Each kind of storage and each verdict has one color, wherever it appears. */
[data-kind="closet"] { --hue: light-dark(#7561ab, #ad9be0); }
[data-kind="shelves"] { --hue: light-dark(#287f82, #66bfc1); }
[data-kind="kitchen"] { --hue: light-dark(#b95c35, #e8956f); }
[data-kind="drawers"] { --hue: light-dark(#5f8037, #a0c272); }
[data-kind="utility"] { --hue: light-dark(#4a70a3, #8aaddb); }
[data-verdict="keep"] { --hue: var(--keep); }
[data-verdict="sell"] { --hue: var(--sell); }
[data-verdict="give"] { --hue: var(--give); }
[data-verdict="box"] { --hue: var(--box); }

h1 { font-size: 1.9rem; }
h2 { font-size: 1.35rem; }

@keyframes arrive {
  from { opacity: 0; translate: 0 -0.6rem; }
}

@media (prefers-reduced-motion: reduce) {
  * { animation: none !important; transition: none !important; }
}
