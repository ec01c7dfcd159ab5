.effort { width: 15rem; font-weight: 400; }
.ranking { margin: 0; padding: 0; list-style: none; }

.ranking li {
  display: grid;
  grid-template-columns: 17.5rem 1fr 4rem;
  gap: 0.5rem 1.5rem;
  align-items: start;
  padding: 1.1rem 1.25rem;
  border-radius: 0.9rem;
}

.ranking li.best { background: var(--card); box-shadow: 0 0 0 1px var(--border); }
.name { display: flex; flex-wrap: wrap; align-items: center; gap: 0.15rem 0.6rem; }
.name h3 { margin: 0; font-size: 1.2rem; }
.name small { flex-basis: 100%; color: var(--muted-foreground); }
.track { height: 0.9rem; margin: 0.35rem 0 0.55rem; }

.bar {
  height: 100%;
  min-width: 3px;
  border-radius: 0.45rem;
  background: var(--bar);
  transition: width 0.25s;
}

.best .bar { background: var(--gain); }
.evidence small { display: block; color: var(--muted-foreground); }
.saving { font: 400 1.9rem/1 var(--font-heading); text-align: end; }
.best .saving { color: var(--gain); font-weight: 700; }

@media (max-width: 760px) {
  .effort { width: 100%; }
  .ranking li { grid-template-columns: 1fr auto; padding-inline: 0.9rem; }
  .measure { grid-area: 2 / 1 / 3 / 3; }
}
