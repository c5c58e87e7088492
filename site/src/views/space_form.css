.presets { gap: 0.2rem 0.8rem; font-size: 0.9rem; }
.measurements { display: grid; grid-template-columns: repeat(4, minmax(0, 1fr)); gap: 0.6rem; }
.measurements :is(input, select) { width: 100%; min-width: 0; }
