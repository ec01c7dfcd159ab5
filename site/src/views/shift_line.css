.change { color: var(--muted-foreground); font-size: 0.9rem; }
.change strong { color: var(--foreground); font: 400 1.7rem var(--font-heading); }
