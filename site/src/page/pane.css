.pane { position: relative; overflow: hidden; }
canvas { position: absolute; inset: 0; width: 100%; height: 100%; touch-action: none; }
h2 { position: absolute; top: 0.5rem; left: 1rem; margin: 0; font-size: 1.3rem; }
