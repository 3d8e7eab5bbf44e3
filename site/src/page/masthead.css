.masthead { display: flex; align-items: center; gap: 0 0.5rem; padding: 0.2rem 1rem; }
h1 { margin: 0; font-size: 1.15rem; white-space: nowrap; }
.row { --gap: 0.2rem; flex-wrap: nowrap; }

/* It has room for two lines, so that the cities keep their size as its words change. */
.verdict { flex: 1; display: grid; place-items: center; min-height: 2.4em; margin: 0; text-align: center; text-wrap: balance; font-size: 1.02rem; line-height: 1.2; font-variant-numeric: tabular-nums; }

.both-averages { display: none; }

@media (900px <= width < 1100px) {
  .row :global(svg) { display: none; }
  .verdict { min-height: 2.448rem; font-size: 0.85rem; }
}

@media (width < 900px) {
  .masthead { flex-wrap: wrap; justify-content: space-between; }
  .row { order: 1; flex-basis: 100%; flex-wrap: wrap; justify-content: center; }
  .verdict { order: 2; flex-basis: 100%; margin-top: 0.3rem; }
}

@media (width < 600px) {
  .both-averages { order: 3; flex-basis: 100%; display: grid; grid-template-columns: 1fr 1fr; gap: 0.4rem; margin: 0.3rem 0 0; font-variant-numeric: tabular-nums; }
  .both-averages div { padding: 0.15rem 0.6rem; border-radius: 0.4rem; background: #ffffff0c; }
  dt, dd { margin: 0; font-size: 0.8rem; line-height: 1.15; white-space: nowrap; }
  dd { color: var(--faint); }
  dd b { font-size: 1.3rem; color: white; }
  .unmetered dt { color: var(--unmetered); }
  .metered dt { color: var(--metered); }
}
