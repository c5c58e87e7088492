.badge { margin-inline-end: 0.3rem; white-space: normal; }
