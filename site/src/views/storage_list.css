.spaces {
  display: grid;
  grid-template-columns: minmax(0, 1fr);
  gap: 0.75rem;
  margin: 0;
  padding: 0;
}

.space, .no-place {
  display: grid;
  grid-template-columns: minmax(0, 1fr);
  gap: 0.4rem;
  margin: 0;
  padding: 0.8rem 1rem;
  border: 1px solid var(--border);
  border-radius: 0.9rem;
  background: var(--card);
  overflow-wrap: anywhere;
}

.space header { display: flex; align-items: center; gap: 0.7rem; }
.space header > div { flex: 1; }
.space h2, .no-place h2 { margin: 0; font-size: 1.1rem; }
.space header small { display: block; color: var(--muted-foreground); }

.no-place { --hue: var(--destructive); border: 1px dashed var(--hue); }
.no-place h2 { color: var(--hue); }

/* A headline that names hundreds of items mustn't push the rest away. */
.beside-home :global(.outlook p) { max-height: 6em; overflow-y: auto; }

/* The cabinets stay in view beside a long list. */
@media (width >= 60rem) and (height >= 44rem) {
  .beside-home > :global(.home) { position: sticky; top: 4.5rem; }
}
