.up-next ol {
  display: flex;
  flex-wrap: wrap;
  gap: 0.5rem 1rem;
  margin: 0.5rem 0 0;
  padding: 0;
  font-size: 0.85rem;
}

.up-next li { display: flex; align-items: center; gap: 0.4rem; margin: 0; overflow-wrap: anywhere; }
