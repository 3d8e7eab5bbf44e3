@import "stet/look";
@palette { color: #35d6b0; gray: cool }

:root {
  --font-size: 14px;
  --spacing: 3.5px;
  --night: #0b0e1b;
  --plate: #0b0e1be0;
  --rule: #ffffff1c;
  --faint: #9aa3bd;
  --metered: #4fe3bd;
  --unmetered: #ff8a73;
  --lost: #ff6fa8;
  --homes: #ffd9a0;
  --jobs: #84c8ff;
}

html, body { margin: 0; height: 100%; background: var(--night); }
main { display: flex; flex-direction: column; height: 100dvh; background: var(--night); }

.masthead { display: flex; align-items: center; gap: 1rem; padding: 0.5rem 1rem; }
.masthead h1 { margin: 0; font-size: 1.15rem; white-space: nowrap; }
.verdict { flex: 1; margin: 0; text-align: center; font-size: 1.05rem; font-variant-numeric: tabular-nums; }
.gained { color: var(--metered); }
.lost { color: var(--lost); }

.panes { position: relative; flex: 1; min-height: 0; display: grid; grid-template-columns: 1fr 1fr; }
.hint, .zoom-out { position: absolute; left: 50%; translate: -50%; }
.hint { top: 0.5rem; width: 15rem; margin: 0; text-align: center; font-size: 0.85rem; color: var(--faint); pointer-events: none; }
.zoomed { gap: 4px; }
.zoom-out { top: 0.5rem; background: var(--night); }
.toasts { --toasts-inset: auto 1rem 8rem auto; }
.no-gpu { position: absolute; top: 30%; left: 50%; translate: -50%; }

.console { display: grid; grid-template-columns: auto auto 1fr 10rem; gap: 0.6rem 1.4rem; padding: 0.55rem 1rem; border-top: 1px solid var(--rule); background: #10152a; }

dialog { background: #141a32; }
