.sample-notice {
  display: flex;
  flex-wrap: wrap;
  align-items: center;
  justify-content: space-between;
  gap: 0.5rem 1rem;
  padding: 0.6rem 1rem;
  border-radius: var(--radius);
  background: light-dark(#f6ecc8, #352f17);
}

.sample-notice p { max-width: none; }

/* Between a phone and a laptop, the bar has room for the links' words but not their icons. */
@media (min-width: 769px) and (max-width: 960px) {
  .brand { font-size: 1rem; }
  nav :global(svg) { display: none; }
}
