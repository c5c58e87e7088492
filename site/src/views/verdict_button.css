small { display: block; font-size: 0.72rem; font-weight: 400; color: var(--warning); }
kbd { margin-inline-start: auto; text-transform: uppercase; }
