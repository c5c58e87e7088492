h2 { overflow-wrap: anywhere; }

/* Only the spaces scroll, so that the reason for a refusal stays in view. */
.choices {
  display: grid;
  gap: 0.8rem;
  max-height: max(9rem, 100dvh - 21rem);
  margin-inline: -0.5rem;
  padding-inline: 0.5rem;
  overflow-y: auto;
}

.choice {
  display: grid;
  grid-template-columns: auto minmax(0, 1fr) 4.2rem auto;
  align-items: center;
  gap: 0.6rem;
  overflow-wrap: anywhere;
}

.choice > div > small { display: block; color: var(--muted-foreground); }
.choice :global(.field-error) { grid-column: 2 / -1; order: 1; }

.remainder { flex: 1 0 100%; margin: 0; font-size: 0.9rem; }

@media (width < 36rem) {
  .choice { grid-template-columns: minmax(0, 1fr) 3.6rem auto; }
  .choice .emblem { display: none; }
}
