.shot-form {
  display: grid;
  gap: 0.75rem;
  max-width: none;
  margin: 0;
  padding: 1rem;
  border-radius: var(--radius);
  background: var(--background);
}

.shot-form > * { margin: 0; }
h3 { font-size: 1.15rem; }

.surfaces {
  display: grid;
  grid-template-columns: repeat(auto-fit, minmax(5.6rem, 1fr));
  gap: 0.4rem;
}

.surfaces button { gap: 0.35rem; padding-inline: 0.4rem; }

.surfaces [aria-pressed=true] {
  border-color: var(--gain);
  background: color-mix(in srgb, var(--gain) 14%, var(--card));
  box-shadow: 0 0 0 1px var(--gain);
}

.entry { display: grid; grid-template-columns: minmax(0, 1fr) auto; gap: 0.5rem; }
p.muted { font-size: 0.85rem; }
