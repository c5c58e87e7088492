fieldset { min-width: 0; margin: 0; padding: 0; border: 0; }
.options { display: flex; flex-wrap: wrap; gap: 0.35rem; }

.options :global(label) {
  position: relative;
  display: flex;
  align-items: center;
  gap: 0.35rem;
  padding: 0.3rem 0.65rem;
  border: 1px solid var(--border);
  border-radius: 2rem;
  font-size: 0.87rem;
  cursor: pointer;
}

.options :global(label:has(:checked)) {
  border-color: var(--primary);
  background: var(--primary);
  color: var(--primary-foreground);
}

.options :global(label:has(:focus-visible)) { outline: 2px solid var(--ring); outline-offset: 2px; }

.options :global(input) {
  position: absolute;
  inset: 0;
  width: 100%;
  height: 100%;
  margin: 0;
  opacity: 0;
  cursor: inherit;
}
