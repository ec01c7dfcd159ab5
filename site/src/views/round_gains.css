.area-gains { margin: 1rem 0 0; padding: 0; list-style: none; }

li {
  display: grid;
  grid-template-columns: 10rem 1fr 3.5rem;
  gap: 0.75rem;
  align-items: center;
  margin: 0;
}

li strong { font-variant-numeric: tabular-nums; text-align: end; }

.axis {
  position: relative;
  height: 2.2rem;
  background: linear-gradient(var(--border) 0 0) center / 1px 100% no-repeat;
}

.bar { position: absolute; inset-block: 0.65rem; background: currentColor; }
.bar.gain { left: 50%; border-radius: 0 0.45rem 0.45rem 0; }
.bar.loss { right: 50%; border-radius: 0.45rem 0 0 0.45rem; }
