.fullness { display: flex; align-items: center; gap: 0.75rem; font-size: 0.85rem; }
.fullness .number { flex: none; min-width: 6rem; text-align: end; }

.bar {
  flex: 1;
  display: flex;
  height: 0.5rem;
  overflow: hidden;
  border-radius: 1rem;
  background: var(--floor);
}

.used { background: var(--hue); transition: flex-grow 0.45s; }

.lines { margin: 0; padding: 0; list-style: none; }
.lines li { margin: 0 -0.5rem; }

.lines button {
  display: flex;
  align-items: center;
  gap: 0.5rem;
  width: 100%;
  padding: 0.2rem 0.5rem;
  border-radius: 0.4rem;
}

.lines button:hover { background: color-mix(in oklab, var(--hue) 10%, var(--card)); }
.what { flex: 1; min-width: 0; }
.pinned { flex: none; font-size: 0.85rem; font-weight: 600; color: var(--hue); }
.lines :global(svg) { flex: none; color: var(--muted-foreground); }
.pinned + :global(svg) { color: var(--hue); fill: currentColor; }

details { margin: 0; padding: 0; border: 0; }
summary { padding-block: 0.4rem; font-size: 0.85rem; color: var(--muted-foreground); }

@media (pointer: coarse) {
  .lines button { min-height: 2.5rem; }
}
