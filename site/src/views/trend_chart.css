svg { display: block; width: 100%; --trend: var(--foreground); }
[data-verdict=improving] { --trend: var(--gain); }
[data-verdict=slipping] { --trend: var(--loss); }
.recent-half { fill: var(--trend); opacity: 0.06; }
.zero { stroke: var(--muted-foreground); stroke-dasharray: 2 4; opacity: 0.7; }
.average { stroke: var(--muted-foreground); stroke-width: 3; stroke-linecap: round; }
.recent { stroke: var(--trend); }
circle { fill: var(--trend); fill-opacity: 0.45; stroke: transparent; stroke-width: 10; }
circle:hover, circle:focus { fill-opacity: 1; }
text { fill: var(--muted-foreground); font-size: 11px; }
.tick { text-anchor: end; }
