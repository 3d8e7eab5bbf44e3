.transport { display: flex; flex-direction: column; justify-content: space-between; gap: 0.3rem; }
.row { --gap: 0.3rem; flex-wrap: nowrap; }
.clock { display: flex; flex-direction: column; margin: 0; line-height: 1.2; font-variant-numeric: tabular-nums; }
.clock b { font-size: 1.7rem; }
.clock span { color: var(--faint); font-size: 0.85rem; }
