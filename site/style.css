@import "stet/look";

@palette { color: #1d6b47 }

:root {
  --radius: 0.6rem;
  --font-size: 15px;
  --font-heading: "Iowan Old Style", "Palatino Linotype", Palatino, Georgia, "Liberation Serif", serif;

  --background: light-dark(#faf8f1, #111814);
  --card: light-dark(#ffffff, #19231d);
  --secondary: light-dark(#edeadd, #27322b);
  --muted: light-dark(#f3f0e5, #212c25);

  /* A gain and a loss always have a sign too, so that nothing depends on telling these apart. */
  --gain: light-dark(#17714a, #6fd39b);
  --loss: light-dark(#b8431f, #ff9d7d);
  --bar: light-dark(#a9c4ac, #456553);
}

h1 { font-size: 2.1rem; letter-spacing: -0.01em; }
h2 { font-size: 1.5rem; }
h2, h3 { font-family: var(--font-heading); }
main.flow > section { border-color: var(--border); }
.brand { font: 700 1.15rem var(--font-heading); }
.stats dd:first-of-type { font: 400 2.1rem/1.15 var(--font-heading); }
.gain { color: var(--gain); }
.loss { color: var(--loss); }

/* On a phone, the notice of a failed save would cover the toast that says what came of it. */
.toasts.above-notice { translate: 0 -5rem; }

/* Whatever stands for a surface takes its color from here. */
[data-surface=tee] { --surface: #4f9a94; }
[data-surface=fairway] { --surface: #7dbb6b; }
[data-surface=rough] { --surface: #4c8a4d; }
[data-surface=sand] { --surface: #e6cf8f; }
[data-surface=trees] { --surface: #27573a; }
[data-surface=green] { --surface: #aadd8e; }

.swatch {
  display: inline-block;
  flex: none;
  width: 0.7em;
  height: 0.7em;
  border-radius: 50%;
  background: var(--surface);
  box-shadow: 0 0 0 1px #0003;
}
