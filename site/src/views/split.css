h2 { overflow-wrap: anywhere; }

.share {
  display: grid;
  grid-template-columns: auto 1fr 4.2rem auto auto;
  align-items: center;
  gap: 0.5rem;
}

.share :global(.field-error) { grid-column: 2 / -1; order: 1; }
