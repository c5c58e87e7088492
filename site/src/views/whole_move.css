.example {
  display: flex;
  justify-content: space-between;
  align-items: center;
  gap: 1rem;
  max-width: none;
  padding: 0.4rem 0.5rem 0.4rem 1rem;
  border-radius: var(--radius);
  background: var(--selected);
  font-size: 0.9rem;
}

.example button { flex: none; }

.unreadable { display: flex; flex-wrap: wrap; align-items: center; gap: 0.5rem 1rem; }
.unreadable p { flex: 1 1 20rem; max-width: none; margin: 0; }
