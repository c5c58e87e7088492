.fullness { display: flex; align-items: center; gap: 0.75rem; font-size: 0.85rem; }
.fullness .number { flex: none; min-width: 6rem; text-align: end; }

.bar {
  flex: 1;
  display: flex;
  height: 0.5rem;
  overflow: hidden;
  border-radius: 1rem;
  background: var(--floor);
}

.used { background: var(--hue); transition: flex-grow 0.45s; }

.lines { margin: 0; padding: 0; list-style: none; }
.lines li { margin: 0; }

details { margin: 0; padding: 0; border: 0; }
summary { padding-block: 0.4rem; font-size: 0.85rem; color: var(--muted-foreground); }
