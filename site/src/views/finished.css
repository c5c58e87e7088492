.finished {
  --gap: 0.7rem;
  justify-items: center;
  align-items: center;
  padding-block: 2.5rem;
  text-align: center;
}

.finished :global(button), .finished .button { width: 100%; min-height: 2.5rem; }
