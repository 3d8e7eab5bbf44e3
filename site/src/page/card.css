/* It's a strip above the controls, since there's no room for it between the cities. Its height doesn't
   depend on its words, so that they keep their size. */
.closeup { position: relative; grid-column: 1 / -1; display: grid; grid-template: "title lead controls" 1.3rem "facts facts controls" 1.15rem / auto minmax(0, 1fr) auto; align-items: center; gap: 0 0.8rem; padding: 0.15rem 2.6rem 0.15rem 0.8rem; border-left: 3px solid #ffd76a; border-radius: 0.4rem; background: #1b223d; font-size: 0.85rem; font-variant-numeric: tabular-nums; }
.close { position: absolute; top: 0.6rem; right: 0.4rem; }
h3 { grid-area: title; margin: 0; font-size: 1rem; }
p { margin: 0; line-height: 1.35; }
.lead { grid-area: lead; color: #ffd76a; }
.facts { grid-area: facts; display: flex; gap: 0 1.5rem; }
.fact { color: #c3cbe2; }
.unmetered b { color: var(--unmetered); }
.metered b { color: var(--metered); }
.row { grid-area: controls; }

@media (600px <= width < 900px) {
  .closeup { grid-template-areas: "title lead controls" "facts facts facts"; font-size: 0.75rem; }
  .facts { gap: 0 0.8rem; }
}

/* Here a ramp's longest reason needs a line of its own. */
@media (600px <= width < 700px) {
  .closeup:has(.row) { grid-template: "title controls" 1.3rem "lead lead" 1.15rem "facts facts" 1.15rem / minmax(0, 1fr) auto; padding-right: 0.3rem; }
  .closeup:has(.row) .close { top: 0.15rem; }
  .row { margin-right: 2.3rem; }
}

@media (width < 600px) {
  .closeup { display: block; min-height: 4.8rem; padding-right: 0.8rem; }
  .close { top: 0.15rem; right: 0.15rem; }
  .facts { display: block; }
}
