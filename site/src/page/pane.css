.pane { position: relative; overflow: hidden; }
canvas { position: absolute; inset: 0; width: 100%; height: 100%; touch-action: none; cursor: pointer; }
canvas.drawing { cursor: crosshair; }
canvas:focus-visible { outline-offset: -2px; }

hgroup, .census { position: absolute; left: 0.5rem; margin: 0; padding: 0.2rem 0.5rem; border-radius: 0.5rem; pointer-events: none; }
.zoomed hgroup, .zoomed .census { background: var(--plate); }
.metered hgroup, .metered .census { left: auto; right: 0.5rem; text-align: right; }

hgroup { top: 0.3rem; }
h2 { margin: 0; font-size: 1.35rem; color: var(--unmetered); }
.metered h2 { color: var(--metered); }
hgroup p { margin: 0; font-size: 0.78rem; color: var(--faint); }

.census { bottom: 0.3rem; list-style: none; font-size: 0.8rem; line-height: 1.35; color: var(--faint); font-variant-numeric: tabular-nums; }
.census li { margin: 0; }
.work b { color: var(--jobs); }
.ramps b { color: #ffc233; }
.freeway b { color: #ff6655; }
.home b { color: var(--homes); }

/* On a phone, a finger scrolls the page unless it's drawing or the city is zoomed. */
@media (width < 600px) {
  .pane:not(.zoomed) canvas:not(.drawing) { touch-action: pan-y; }
}
