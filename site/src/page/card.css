.closeup { position: absolute; bottom: 0.5rem; left: 50%; translate: -50%; box-sizing: border-box; width: 19rem; padding: 0.55rem 0.8rem; border: 1px solid var(--rule); border-radius: 0.6rem; background: #10152aee; font-size: 0.85rem; font-variant-numeric: tabular-nums; }
.close { position: absolute; top: 0.25rem; right: 0.25rem; }
h3 { margin: 0 0 0.15rem; font-size: 1rem; }
p { margin: 0; line-height: 1.35; }
.lead { color: #ffd76a; }
.fact { color: #c3cbe2; }
.unmetered b { color: var(--unmetered); }
.metered b { color: var(--metered); }
.row { margin-top: 0.3rem; }

@media (width < 600px) {
  .closeup { position: fixed; bottom: 13.5rem; }
}
