.sketch {
  display: block;
  width: 100%;
  max-height: 30rem;
  border-radius: var(--radius);
  background: #4c8a4d;
}

[data-surface] { fill: var(--surface); }
.fairway { fill: #7dbb6b; }
.fringe { fill: #8fca79; }
.putting-green { fill: #aadd8e; }
.cup { fill: #0f3527; }
.pole { stroke: #fff; stroke-width: 2; }
.flag { fill: #ee6c4d; }
.flight { fill: none; stroke: #fff; stroke-width: 3; stroke-linecap: round; }
.flight.loss { stroke: #7d1d05; stroke-dasharray: 5 6; }
.ball circle { fill: #fff; stroke: #0f3527; stroke-width: 1.5; }
.ball text { fill: #0f3527; font-size: 11px; font-weight: 700; text-anchor: middle; }
.penalized circle { fill: #b8431f; stroke: #fff; }
.penalized text { fill: #fff; }
