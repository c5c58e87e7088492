main {
  gap: clamp(0.6rem, 2vw, 1.25rem);
  box-sizing: border-box;
  width: 100%;
  max-width: 84rem;
  margin-inline: auto;
  padding: clamp(0.6rem, 2vw, 1.25rem) clamp(0.75rem, 3vw, 2rem) 2rem;
}

.brand { font: 700 1.25rem var(--font-heading); }

/* The bar lines up with the content below it. */
.shell > header { padding-inline: calc(max(0px, (100% - 84rem) / 2) + clamp(0.75rem, 3vw, 2rem)); }
