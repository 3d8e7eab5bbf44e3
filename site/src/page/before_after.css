.before-after { display: grid; grid-template-columns: minmax(0, 1fr); gap: 0.4rem; padding-top: 0.7rem; border-top: 1px solid var(--rule); font-variant-numeric: tabular-nums; }
.top { display: flex; flex-wrap: wrap; align-items: center; justify-content: space-between; gap: 0.3rem 1rem; }
.row { --gap: 0.3rem; }
p { margin: 0; line-height: 1.35; }
progress { width: 100%; }

.sides { display: grid; grid-template-columns: repeat(auto-fit, minmax(min(25rem, 100%), 1fr)); gap: 0.5rem 2rem; }
.sides .muted { font-size: 0.8rem; }
.judgment { display: grid; }
.judgment b { font-size: 1.6rem; line-height: 1.2; }
.quicker { color: var(--metered); }
.slower { color: var(--lost); }
