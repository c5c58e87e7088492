.bar {
  display: flex;
  height: 0.5rem;
  overflow: hidden;
  border-radius: 1rem;
  background: var(--floor);
}

.bar span { background: var(--hue); transition: flex-grow 0.45s; }

p {
  display: flex;
  justify-content: space-around;
  align-items: baseline;
  max-width: none;
  margin: 0.7rem 0 0;
  color: var(--muted-foreground);
}

.term { flex: 1; font-size: 0.85rem; line-height: 1.25; text-align: center; }

strong {
  display: block;
  font: 600 1.6rem var(--font-heading);
  color: var(--hue, var(--foreground));
}
