.captions { position: absolute; inset: 0; width: 100%; height: 100%; pointer-events: none; user-select: none; }
text { fill: #eef2ff; text-anchor: middle; dominant-baseline: central; font-variant-numeric: tabular-nums; }
.neighborhood { font-size: 6.2px; fill: #ccd4ea; }
.neighborhood tspan { font-weight: 700; fill: white; }
.average { font-size: 21px; font-weight: 700; }
.unit { font-size: 6.4px; fill: #b4bfdc; }
.cursor { stroke: white; stroke-width: 0.8; stroke-linecap: round; }
.cursor .outline { stroke: black; stroke-width: 1.8; }
