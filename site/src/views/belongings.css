.name { display: flex; align-items: center; gap: 0.7rem; overflow-wrap: anywhere; }
.name strong { margin-inline-end: 0.5rem; }
.name small { display: block; color: var(--muted-foreground); font-weight: 400; }
