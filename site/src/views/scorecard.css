.scorecard {
  display: grid;
  grid-template-columns: repeat(auto-fit, minmax(0, 1fr));
  grid-auto-flow: column;
  grid-auto-columns: 1fr;
  gap: 1px;
  overflow: hidden;
  border: 1px solid var(--border);
  border-radius: 0.9rem;
  background: var(--border);
}

button {
  display: grid;
  grid-template-columns: 100%;
  justify-items: center;
  gap: 0.4rem;
  min-width: 0;
  padding: 0 0 0.4rem;
  border-radius: 0;
  background: var(--card);
  outline-offset: -3px;
}

button:hover { background: var(--muted); }

.hole-number {
  width: 100%;
  padding: 0.25rem 0;
  background: #17503a;
  color: #f4f1e4;
  font-size: 0.8rem;
  font-weight: 600;
  text-align: center;
}

[aria-pressed=true], [aria-pressed=true]:hover { background: light-dark(#fdf4d3, #352f17); }
[aria-pressed=true] .hole-number { background: #f3d477; color: #1b241d; }
small { min-height: 1lh; color: var(--muted-foreground); font-size: 0.72rem; white-space: nowrap; }

.mark {
  display: grid;
  place-items: center;
  width: 1.7rem;
  height: 1.7rem;
  font: 1.15rem/1 var(--font-heading);
}

[data-shape=ring] { border: 1.5px solid var(--gain); border-radius: 50%; }
[data-shape=box] { border: 1px solid var(--muted-foreground); }
[data-shape=boxes] { border: 3px double var(--loss); }

@media (max-width: 900px) {
  .scorecard { grid-template-columns: repeat(9, minmax(0, 1fr)); grid-auto-flow: row; }
}
