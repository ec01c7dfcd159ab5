#plans { outline: none; }

.plans {
  display: grid;
  grid-template-columns: repeat(auto-fill, minmax(min(24rem, 100%), 1fr));
  gap: 1rem;
  padding: 0;
  list-style: none;
}

.plan { --gap: 0.75rem; align-content: start; margin: 0; border-radius: 0.9rem; }
.plan :is(h3, p, dl, dd) { margin: 0; }
.plan h3 { font-size: 1.25rem; }
.buttons { --gap: 0.4rem; margin-top: auto; }
.sides { display: grid; grid-template-columns: 1fr 1fr; gap: 0.5rem; }
.sides > div { display: block; padding: 0.6rem 0.75rem; border-radius: var(--radius); background: var(--muted); }
.sides dt { color: var(--foreground); font-weight: 600; }
