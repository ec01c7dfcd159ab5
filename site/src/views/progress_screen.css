.trends {
  display: grid;
  grid-template-columns: repeat(auto-fill, minmax(min(19rem, 100%), 1fr));
  gap: 1rem;
}

.card { --gap: 0.5rem; margin: 0; border-radius: 0.9rem; }
.card h2 { font-size: 1.25rem; }
