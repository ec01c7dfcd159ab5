.row { --gap: 0.4rem 0.75rem; align-items: center; }
.chooser label { display: flex; align-items: center; gap: 0.6rem; margin: 0; white-space: nowrap; }
.chooser :is(select, input) { width: auto; }
.chosen { margin: 0; }
