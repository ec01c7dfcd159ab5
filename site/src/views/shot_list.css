.shots { display: grid; gap: 0.4rem; margin: 0; padding: 0; outline: none; list-style: none; }
.shots:empty { display: none; }

li, .headings {
  display: grid;
  grid-template-columns: 1.6rem minmax(0, 1.3fr) minmax(0, 1.2fr) minmax(0, 0.8fr) 3.6rem 2rem;
  gap: 0.5rem;
  align-items: center;
  margin: 0;
}

.headings { margin-bottom: -0.5rem; color: var(--muted-foreground); font-size: 0.8rem; }
.headings :first-child { grid-column: 2; }
.headings :last-child, .gained { text-align: end; }
.gained { font-variant-numeric: tabular-nums; }
select, input { width: 100%; min-width: 0; }

.shot-number {
  display: grid;
  place-items: center;
  aspect-ratio: 1;
  border: 3px solid var(--surface);
  border-radius: 50%;
  font-size: 0.8rem;
  font-weight: 700;
}

@media (max-width: 520px) {
  li, .headings {
    grid-template-columns: 1.4rem minmax(0, 1.6fr) minmax(0, 1.35fr) minmax(0, 0.8fr) 2.8rem 1.5rem;
    gap: 0.25rem;
  }

  .headings { font-size: 0.7rem; }
  select { padding-inline: 0.45rem 0; background-image: none; }
  .input { gap: 0; padding-inline: 0.4rem; }
  .input > * { margin: 0; padding-inline: 0; }
  .input span { font-size: 0.8rem; }
  li :global(button) { width: 1.5rem; min-width: 0; padding: 0; }
}
