.map {
  position: relative;
  overflow: hidden;
  container-type: inline-size;
  border-radius: 1.25rem;
  background: #17503a;
}

svg { display: block; width: 100%; }
rect, ellipse { fill: var(--surface); }
.fringe { fill: #7dbb6b; }

.lane {
  fill: #0c2a1e;
  stroke: var(--surface);
  stroke-width: 5;
  paint-order: stroke;
  font-size: 12.5px;
  font-weight: 700;
  text-anchor: middle;
}

.lane[data-surface=trees], .lane[data-surface=rough] { fill: #fff; }
.band { fill: #cfe3d5; font-size: 11px; text-anchor: end; }
.route { fill: none; stroke: #fff; stroke-linecap: round; opacity: 0.8; }
.cup { fill: #0f3527; }
.pole { stroke: #0f3527; stroke-width: 2; }
.flag { fill: #ee6c4d; }

button {
  position: absolute;
  display: grid;
  gap: 0;
  width: auto;
  min-width: 11.5cqw;
  min-height: 6.6cqw;
  padding: 0.8cqw 1.4cqw;
  place-content: center;
  translate: -50% -50%;
  border-radius: 3.3cqw;
  background: #0f3527cc;
  color: #fff;
  font-size: 3.1cqw;
  font-weight: 600;
  line-height: 1.15;
  text-align: center;
  white-space: nowrap;
}

button small { color: inherit; font-size: 2.5cqw; font-weight: 400; }
button:hover, button.reached { background: #fff; color: #0f3527; box-shadow: 0 1px 4px #0006; }
button[aria-pressed=true] { background: #f3d477; color: #1b241d; box-shadow: 0 0 0 3px #1b241d; }
