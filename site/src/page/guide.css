.guide { width: 68rem; max-width: calc(100vw - 2rem); }
.sides { display: flex; flex-wrap: wrap; align-items: start; gap: 1rem 2.5rem; }
.sides > div { flex: 1 1 20rem; }
p, ul { margin: 0 0 0.8rem; }
h3 { margin: 0 0 0.2rem; }
