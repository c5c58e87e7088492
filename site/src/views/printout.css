.papers { columns: 22rem; column-gap: 1.25rem; }

.paper {
  break-inside: avoid;
  margin-bottom: 1.25rem;
  border-top: 5px solid var(--hue, var(--input));
  border-radius: 0.5rem;
}

.paper header { justify-content: space-between; align-items: baseline; animation: none; }
.paper h2 { color: var(--hue); }
.paper h3 { margin-top: 1.1rem; }

ul { margin: 0; padding: 0; }

li {
  display: flex;
  align-items: baseline;
  gap: 0.6rem;
  margin: 0;
  padding: 0.45rem 0;
  border-bottom: 1px solid var(--border);
  break-inside: avoid;
}

li small { display: block; color: var(--muted-foreground); }

/* The box and the blank are for a pen. */
li::before {
  content: "";
  flex: none;
  width: 0.8rem;
  height: 0.8rem;
  border: 1px solid var(--input);
  border-radius: 2px;
}

.blank {
  flex: none;
  width: 9rem;
  margin-inline-start: auto;
  border-bottom: 1px dotted;
  font-size: 0.75rem;
  color: var(--muted-foreground);
}

@media screen {
  li::before, .blank { display: none; }
}

@media print {
  .papers { columns: auto; }
  .paper { break-inside: auto; margin: 0; padding: 0; border: 0; box-shadow: none; }
  .paper + .paper { break-before: page; }
  .paper h2 { font-size: 2rem; }
}
