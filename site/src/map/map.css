.map { position: relative; overflow: hidden; background: var(--sea); border-radius: var(--radius); touch-action: none }
#map { display: block; width: 100%; height: auto; user-select: none; touch-action: none }

.graticule { fill: none; stroke: #ffffff14; stroke-width: 2 }
.shelf { fill: none; stroke: #7fd0d91f; stroke-width: 22; stroke-linejoin: round }

.landmass {
  fill: var(--land);
  stroke: color-mix(in oklab, var(--land), white 45%);
  stroke-linejoin: round;
}

.landmass.is-selected, :global(:focus-visible) > .landmass { stroke: #fff; filter: drop-shadow(0 0 5px #fff) }
.landmass.is-under { fill-opacity: 0.2; stroke-dasharray: 8 8; filter: none }

.landmass, .shelf, .name { animation: emerge 300ms }
@keyframes emerge { from { opacity: 0 } }

.contact { pointer-events: none; fill: #fff; stroke: #0d3042; stroke-width: 2.5 }

.name {
  font: 600 22px var(--font-heading);
  text-anchor: middle;
  fill: #fff;
  stroke: #0d3042c0;
  stroke-width: 4;
  stroke-linejoin: round;
  paint-order: stroke;
  pointer-events: none;
}

.when {
  position: absolute;
  inset: 0.6rem auto auto 1rem;
  margin: 0;
  font: 2rem var(--font-heading);
  font-variant-numeric: lining-nums tabular-nums;
  color: #f4efe0;
  pointer-events: none;
}

/* The zoom buttons would cover the examples' islands in their usual corner. */
.map :global(div:has(> [aria-label="Zoom in"])) { inset: auto auto 0.5rem 0.5rem }

@media (width < 30rem) {
  .name { font-size: 28px }
  .when { inset: 0.3rem auto auto 0.6rem; font-size: 1.5rem }
}
