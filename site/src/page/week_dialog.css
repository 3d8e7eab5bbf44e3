/* It hangs from the top, so that it stays put as it fills. */
.week { width: 68rem; margin-top: 0.5rem; max-width: calc(100vw - 2rem); max-height: calc(100dvh - 1rem); padding: 0; scroll-padding: 6rem 0 1rem; }

/* The way out stays in sight, however far the rest is scrolled. */
header { position: sticky; top: 0; z-index: 5; display: flex; align-items: center; gap: 0 1.2rem; margin: 0; padding: 0.7rem 1.2rem; border-bottom: 1px solid var(--rule); background: inherit; }
h2 { flex: none; margin: 0; white-space: nowrap; }
header b { white-space: nowrap; }
header p { flex: 1; margin: 0; font-size: 1.05rem; }

.body { display: grid; grid-template-columns: minmax(0, 1fr); gap: 0.9rem; margin: 0; padding: 0.9rem 1.2rem; outline: none; }
.body > * { margin: 0; }
.body :global(h3) { display: flex; flex-wrap: wrap; align-items: baseline; gap: 0 0.6rem; margin: 0 0 0.4rem; font-size: 1rem; }
.body :global(h3 small) { font-size: 0.8rem; font-weight: 400; color: var(--faint); }
.body :global(:is(th, td)) { height: 1.8rem; padding: 0 0.5rem; background: #1b223d; }
.body :global(tr:has(.row-link):hover td) { background: #273053; }
.parts { display: grid; grid-template-columns: repeat(auto-fit, minmax(min(25rem, 100%), 1fr)); gap: 0.9rem 2rem; }

.headline { display: grid; align-items: center; min-height: 4.2rem; }
progress { width: 100%; }
.totals { display: grid; grid-template-columns: repeat(4, 1fr); gap: 0.5rem; margin: 0; }
.totals div { padding: 0.45rem 0.8rem; border-radius: 0.5rem; background: #ffffff0c; }
dt { font-size: 0.8rem; font-weight: 400; color: var(--faint); }
dd { margin: 0; font-size: clamp(1.15rem, 2.4vw, 1.6rem); font-weight: 700; line-height: 1.25; color: inherit; white-space: nowrap; }
.unmetered { color: var(--unmetered); }
.metered { color: var(--metered); }
.quicker { color: var(--metered); }
.slower { color: var(--lost); }
.waiting { color: #ffc233; }

@media (width < 600px) {
  .week { max-width: calc(100vw - 0.8rem); }
  header { flex-wrap: wrap; justify-content: space-between; padding: 0.5rem 0.7rem; }
  header p { order: 1; flex-basis: 100%; font-size: 0.9rem; }
  .body { padding: 0.7rem; }
  .body :global(:is(th, td)) { height: 2.3rem; padding: 0 0.3rem; font-size: 0.8rem; }
  .headline { min-height: 7.3rem; }
  .totals { grid-template-columns: 1fr 1fr; }
}
