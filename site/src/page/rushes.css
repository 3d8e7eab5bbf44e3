/* It has room for all ten rows from the start, so that nothing moves as they come in. */
.rushes { min-width: 0; min-height: 21.6rem; font-variant-numeric: tabular-nums; }
.link { color: inherit; text-decoration: underline; text-decoration-color: var(--faint); text-underline-offset: 0.2em; }

@media (width < 600px) {
  .rushes { min-height: 27.2rem; }
}
