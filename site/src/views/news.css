.news {
  display: flex;
  align-items: baseline;
  gap: 0.5rem;
  min-height: 1.5rem;
  margin: 0;
  font-size: 0.88rem;
  color: var(--muted-foreground);
  overflow-wrap: anywhere;
}

button { flex: none; }
