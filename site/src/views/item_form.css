.fields {
  display: grid;
  grid-template-columns: repeat(2, minmax(0, 1fr));
  gap: 0.75rem;
  align-items: start;
}

.fields.basics { grid-template-columns: minmax(0, 1fr) 6rem 6rem; }
.basics label input { width: 100%; min-width: 0; }
.field, .basics label { display: grid; grid-template-columns: minmax(0, 1fr); gap: 0.35rem; }

footer [role="status"] { margin-inline-end: auto; align-self: center; overflow-wrap: anywhere; }

@media (width < 36rem) {
  .fields.basics { grid-template-columns: 1fr 1fr; }
  .field { grid-column: 1 / -1; }
}
