.toolbox { display: flex; flex-direction: column; justify-content: space-between; gap: 0.15rem; }
.row { --gap: 0.2rem; flex-wrap: nowrap; }

.slider { display: grid; grid-template-columns: 5.2rem 1fr 6rem; align-items: center; gap: 0.4rem; font-size: 0.8rem; white-space: nowrap; }
.slider input { min-width: 0; width: 100%; height: 1.3rem; min-height: 0; margin: 0; }
.slider output { color: var(--faint); font-variant-numeric: tabular-nums; }

@media (width < 660px) {
  .segmented :global(svg) { display: none; }
}
