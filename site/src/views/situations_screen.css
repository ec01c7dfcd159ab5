.explorer {
  display: grid;
  grid-template-columns: minmax(0, 28rem) minmax(0, 1fr);
  grid-template-rows: auto 1fr;
  gap: 1.25rem 2rem;
  align-items: start;
}

.explorer > :global(.map) { grid-area: 1 / 1 / 3 / 2; }
hgroup { margin: 0; }
.details { margin: 0; --gap: 0.6rem; padding: clamp(1rem, 2.5vw, 1.75rem); border-radius: 1.25rem; }
.usual { margin: 0; color: var(--muted-foreground); }
.usual strong { color: var(--foreground); font: 400 2.75rem/1 var(--font-heading); }
.leads { margin: 0; padding: 0; outline: none; list-style: none; }

li, .headings {
  display: grid;
  grid-template-columns: minmax(0, 1fr) minmax(0, 1.2fr) 5rem;
  gap: 0.75rem;
  align-items: center;
}

li { margin: 0; padding: 0.45rem 0; border-top: 1px solid var(--border); }
.headings { margin-top: 0.75rem; color: var(--muted-foreground); font-size: 0.8rem; }
.headings :last-child, .left { font-variant-numeric: tabular-nums; text-align: end; }
.place button { text-align: start; }
.share { display: flex; align-items: center; gap: 0.5rem; font-size: 0.85rem; white-space: nowrap; }
.bar { min-width: 3px; height: 0.7rem; border-radius: 0.35rem; background: var(--gain); }

@media (max-width: 900px) {
  .explorer {
    grid-template-columns: minmax(0, 32rem);
    grid-template-rows: none;
    justify-content: center;
  }

  .explorer > :global(.map) { grid-area: auto; }
  li, .headings { grid-template-columns: minmax(0, 1.5fr) minmax(0, 1fr) 2.8rem; }
}
