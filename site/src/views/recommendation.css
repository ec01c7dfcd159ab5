.recommendation {
  position: relative;
  overflow: hidden;
  padding: clamp(1.5rem, 4vw, 3rem);
  border: 0;
  border-radius: 1.25rem;
  background: linear-gradient(160deg, #0f3527, #17503a);
  color: #f4f1e4;
}

.answer { position: relative; display: grid; gap: 1rem; margin: 0; max-width: min(38rem, 62%); }
.answer > * { margin: 0; }
h1 { font-size: clamp(1.8rem, 3.6vw, 2.75rem); line-height: 1.12; font-weight: 400; }
h1 em { display: block; color: #f3d477; }
.lead { font-size: 1.125rem; line-height: 1.5; }
.confidence { color: #bcd6c5; font-size: 0.9rem; }

.hunch {
  display: flex;
  flex-wrap: wrap;
  align-items: center;
  gap: 0.75rem;
  margin-top: 0.25rem;
  color: inherit;
}

.hunch select { width: auto; }
.start-plan { justify-self: start; background: #f3d477; color: #0f3527; font-weight: 600; }
.start-plan:hover { background: #f8e3a3; }

.landscape { position: absolute; right: 0; bottom: 0; margin: 0; width: min(34rem, 48%); }
.sun { fill: #f3d477; opacity: 0.16; }
.far { fill: #1d6044; }
.near { fill: #2b7a53; }
.putting-green { fill: #63ad6c; }
.bunker { fill: #ead9a6; }
.cup { fill: #0f3527; }
.pole { stroke: #f4f1e4; stroke-width: 2.5; stroke-linecap: round; }
.flag { fill: #ee6c4d; }
.ball { fill: #fff; }

.flight {
  fill: none;
  stroke: #f4f1e4;
  stroke-width: 2.5;
  stroke-linecap: round;
  stroke-dasharray: 0 10;
  opacity: 0.7;
}

@media (max-width: 760px) {
  .recommendation { padding-bottom: 9rem; }
  .answer { max-width: none; }
  .landscape { width: 15rem; }
}
