.columns { --gap: 1.5rem; --column-width: 18rem; }
.stack { --gap: 0.35rem; }
h3 { margin: 0; font-size: 1.15rem; }
