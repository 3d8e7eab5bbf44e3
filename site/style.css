@import "stet/look";
@palette { color: #35d6b0; gray: cool }

:root {
  --font-size: 14px;
  --spacing: 3.5px;
  --night: #0b0e1b;
  --plate: #0b0e1be0;
  --rule: #ffffff1c;
  --faint: #9aa3bd;
  --metered: #4fe3bd;
  --unmetered: #ff8a73;
  --lost: #ff6fa8;
  --homes: #ffd9a0;
  --jobs: #84c8ff;
}

html, body { margin: 0; height: 100%; background: var(--night); }
main { display: flex; flex-direction: column; height: 100dvh; background: var(--night); }

.gained { color: var(--metered); }
.lost { color: var(--lost); }

.panes { position: relative; flex: 1; min-height: 0; display: grid; grid-template-columns: 1fr 1fr; }
.hint, .zoom-out, .under-cursor { position: absolute; left: 50%; translate: -50%; }
.hint { top: 0.5rem; width: 15rem; margin: 0; text-align: center; font-size: 0.85rem; color: var(--faint); pointer-events: none; }
.under-cursor { top: 3.2rem; width: max-content; max-width: 13rem; margin: 0; padding: 0.2rem 0.6rem; border-radius: 0.5rem; background: var(--plate); text-align: center; pointer-events: none; }
.panes:has(canvas:focus-visible) .hint { background: var(--plate); }
.under-cursor:empty { padding: 0; }
.zoomed { gap: 4px; }
.zoom-out { top: 0.5rem; background: var(--night); }
.toasts { --toasts-inset: auto 1rem 10.5rem auto; }
.no-gpu { position: absolute; top: 30%; left: 50%; translate: -50%; }

.console { display: grid; grid-template-columns: auto auto 1fr 10rem; gap: 0.6rem 1.4rem; padding: 0.55rem 1rem; border-top: 1px solid var(--rule); background: #10152a; }

dialog { background: #141a32; }

/* A dialog opens wherever its focus is, so a title takes it, though it's no control. */
dialog h2:focus { outline: none; }

@media (width < 1000px) {
  .console { grid-template-columns: 1fr auto; }
}

@media (orientation: portrait) {
  .panes { grid-template-columns: 1fr; grid-template-rows: 1fr 1fr; }
  .hint { display: none; }
  .under-cursor { top: 50%; translate: -50% -50%; }
}

/* A phone has no room for it all at once, so the cities scroll behind the controls. */
@media (width < 600px) {
  html { scroll-padding: 3.5rem 0 min(26.5rem, 64vh); }
  main { height: auto; }
  .panes { flex: none; grid-template-rows: 130vw 130vw; }
  .under-cursor { position: fixed; top: 0.3rem; translate: -50%; max-width: 90vw; }
  .console { position: sticky; bottom: 0; grid-template-columns: auto 1fr; gap: 0.4rem 0.8rem; padding: 0.5rem; }
  .console .toolbox { grid-column: 1 / -1; }
  .console .flow-chart, .console figcaption span { display: none; }
}

@media (height < 500px) {
  main { height: 515px; }
  main:has(.closeup) { height: 569px; }
}
