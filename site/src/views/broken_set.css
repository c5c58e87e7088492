.broken-set { --hue: var(--warning); border-color: var(--warning-mark); }
.mends { display: grid; grid-template-columns: repeat(3, 1fr); gap: 0.5rem; }
.mends :global(button) { height: 3rem; padding-inline: 0.4rem; }
.broken-set > :global(button) { width: 100%; height: 2.5rem; }
