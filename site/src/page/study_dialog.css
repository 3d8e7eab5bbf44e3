.study { width: 56rem; max-width: calc(100vw - 2rem); }
.sweeps { display: grid; grid-template-columns: repeat(auto-fit, minmax(min(19rem, 100%), 1fr)); gap: 1rem 2rem; }
h3 { margin: 0 0 0.3rem; }
.unmetered { color: var(--unmetered); }
.metered { color: var(--metered); }
.waiting { color: #ffc233; }

.trial { display: grid; grid-template-columns: 3.4rem 1fr 6.3rem; align-items: center; gap: 0.4rem; width: 100%; height: 2.6rem; padding: 0 0.3rem; text-align: left; font-size: 0.85rem; font-variant-numeric: tabular-nums; white-space: nowrap; }
.trial:hover { background: #ffffff12; }
.effect { text-align: right; }
.line { display: flex; align-items: center; gap: 0.3rem; font-size: 0.75rem; line-height: 1.2; }
.bar { display: block; flex: none; height: 0.65rem; border-radius: 2px; background: currentColor; transition: width 0.3s; }
