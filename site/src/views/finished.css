.finished {
  --gap: 0.7rem;
  justify-items: center;
  align-items: center;
  padding-block: 2.5rem;
  text-align: center;
}

.finished :is(button, .button) { width: 100%; min-height: 2.5rem; }
