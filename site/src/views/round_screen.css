h1 { overflow-wrap: anywhere; }
.round-score { color: var(--muted-foreground); }
.round-score strong { color: var(--foreground); font: 400 2.75rem/1 var(--font-heading); }
