figure { display: flex; flex-direction: column; min-width: 0; margin: 0; font-size: 0.75rem; }
figcaption { display: flex; justify-content: space-between; margin: 0; font-size: inherit; color: #d6dcf0; white-space: nowrap; }
figcaption span, .axis, .top { color: var(--faint); }
.axis { display: flex; justify-content: space-between; }
.top { position: absolute; top: 0; left: 4px; pointer-events: none; }
.flow-chart .top { left: auto; right: 4px; }

.plot { position: relative; flex: 1; min-height: 3rem; border-bottom: 1px solid #ffffff40; background: #ffffff08; }
svg, input { position: absolute; inset: 0; width: 100%; height: 100%; overflow: visible; }
polygon, path { vector-effect: non-scaling-stroke; stroke: currentColor; stroke-linecap: round; stroke-linejoin: round; }
polygon { stroke-width: 1.2; fill: currentColor; fill-opacity: 0.28; }
.metered { color: var(--metered); }
.unmetered { color: var(--unmetered); }
.dots { stroke-width: 3; opacity: 0.6; }
.latest { stroke-width: 9; filter: brightness(1.3); }

/* The slider is invisible but for its thumb, which is a line down the chart. */
input { appearance: none; margin: 0; padding: 0; background: none; cursor: ew-resize; }
input::-webkit-slider-runnable-track { height: 100%; background: none; }
input::-webkit-slider-thumb { appearance: none; width: 2px; height: 100%; margin: 0; border: 0; border-radius: 0; background: white; box-shadow: none; }
input::-moz-range-track { background: none; }
input::-moz-range-thumb { width: 2px; height: 100%; border: 0; border-radius: 0; background: white; }
