.hole {
  display: grid;
  grid-template-columns: minmax(0, 1fr) 19rem;
  gap: 2rem;
  align-items: start;
  padding: clamp(0.9rem, 2.5vw, 1.75rem);
  border-radius: 0.9rem;
}

figure { margin: 0; }
figcaption { margin-top: 0.5rem; color: var(--muted-foreground); font-size: 0.8rem; }
.par { width: auto; }

/* The three figures read as a sum: expected − score = gained. */
.ledger {
  display: grid;
  grid-template-columns: repeat(3, 1fr);
  margin: 0;
  padding: 0.9rem 0;
  border-radius: var(--radius);
  background: var(--muted);
  text-align: center;
}

.ledger dt { color: var(--muted-foreground); font-size: 0.85rem; font-weight: 400; }
.ledger div { display: grid; align-content: space-between; }
.ledger dd { position: relative; margin: 0; font: 1.9rem/1.2 var(--font-heading); }

.ledger div + div dd::before {
  position: absolute;
  left: 0;
  translate: -50%;
  color: var(--muted-foreground);
  content: "−";
}

.ledger div:last-child dd::before { content: "="; }

@media (max-width: 900px) {
  .hole { grid-template-columns: minmax(0, 1fr); gap: 1.25rem; }
  .ledger dt { font-size: 0.75rem; }
  .ledger dd { font-size: 1.6rem; }
}
