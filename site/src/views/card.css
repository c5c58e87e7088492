dl {
  display: grid;
  grid-template-columns: 1fr 1fr 1.4fr;
  gap: 0.5rem;
  margin: 0;
  padding: 0.7rem 0;
  border-block: 1px solid var(--border);
}

dl > div { display: block; }
dt { font-size: 0.8rem; color: var(--muted-foreground); }
dd { margin: 0; font-weight: 600; }

/* The least height keeps the buttons in one place from card to card. */
.ties {
  display: grid;
  align-content: start;
  gap: 0.5rem;
  min-height: 6.2rem;
  margin: 0;
  padding: 0;
  font-size: 0.92rem;
}

.ties li { display: flex; gap: 0.6rem; margin: 0; }
.ties :global(svg) { flex: none; margin-top: 0.2rem; color: var(--muted-foreground); }

.suggestion {
  padding: 0.6rem 0.75rem;
  border-radius: var(--radius);
  background: var(--warning-soft);
}

.suggestion strong, .suggestion :global(svg) { color: var(--warning); }

.verdicts, .together { display: grid; grid-template-columns: 1fr 1fr; gap: 0.6rem; }

.verdicts :global(button) {
  justify-content: start;
  gap: 0.55rem;
  height: 3.6rem;
  padding: 0 0.75rem;
  font-size: 0.97rem;
  text-align: start;
  line-height: 1.2;
}

.verdicts :global(svg) { width: 1.25rem; height: 1.25rem; }

.together { padding-top: 0.7rem; border-top: 1px solid var(--border); font-size: 0.92rem; }
.together p { grid-column: span 2; margin: 0; }

.together :global(button) {
  height: auto;
  min-height: 2.9rem;
  padding: 0.2rem 0.3rem;
  font-size: inherit;
  line-height: 1.2;
  white-space: normal;
}

.more { display: flex; flex-wrap: wrap; margin-block: -0.4rem -0.6rem; }
.more button { flex: 1; }

@media (width < 60rem) {
  .verdict-card { --gap: 0.6rem; }
  dl { padding: 0.4rem 0; font-size: 0.9rem; }
  .ties { min-height: 4.3rem; font-size: 0.85rem; }
  .verdicts :global(button) { height: 3rem; }
  .together { padding-top: 0.5rem; font-size: 0.85rem; }
}
