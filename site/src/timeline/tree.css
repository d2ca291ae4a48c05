.tree { container-type: inline-size; position: relative; margin: 0.25rem var(--names-width) 0.25rem 0 }
.tree > svg { position: relative; display: block; width: 100%; height: 100%; overflow: visible }

.branch line { stroke: var(--land, var(--input)); stroke-width: 4; stroke-linecap: round }

.range {
  position: absolute;
  height: 12px;
  translate: 0 -50%;
  border-radius: 3px;
  background: var(--range);
  box-shadow: 0 0 0 1px var(--range);
}

.range.is-selected { box-shadow: 0 0 0 1px var(--primary) }

.outside {
  position: absolute;
  inset: -3px -5px auto auto;
  width: 12px;
  border-radius: 50%;
  background: var(--foreground);
  color: var(--paper);
  box-shadow: 0 0 0 1px var(--paper);
  font: 800 10px / 12px var(--font-sans);
  text-align: center;
  pointer-events: none;
}

/* A young fork overlaps the start of the species' buttons. */
.fork { z-index: 1; border-radius: 50% }
.fork:hover .pie { scale: 1.15 }
.fork.is-selected { z-index: 2; box-shadow: 0 0 0 2px var(--paper), 0 0 0 5px var(--primary) }

.pie {
  display: block;
  width: 18px;
  height: 18px;
  rotate: -90deg;
  border: 1.5px solid var(--foreground);
  border-radius: 50%;
  background: var(--paper);
}

.pie circle { fill: none; stroke: var(--land); stroke-width: 10 }

.mark { display: contents; --shift: var(--shift-200) }
@container (width >= 300px) { .mark { --shift: var(--shift-300) } }
@container (width >= 440px) { .mark { --shift: var(--shift-440) } }
@container (width >= 700px) { .mark { --shift: var(--shift-700) } }

.leader {
  position: absolute;
  width: max(var(--shift), -1 * var(--shift));
  height: 2px;
  margin-left: min(var(--shift), 0%);
  translate: 0 -50%;
  background: var(--crossing);
}

.crossing {
  position: absolute;
  z-index: 1;
  margin-left: var(--shift);
  translate: -50% -50%;
  display: grid;
  place-items: center;
  width: 18px;
  height: 18px;
  border-radius: 5px;
  font-size: 12px;
  background: var(--crossing);
  color: var(--paper);
}

.species {
  position: absolute;
  left: calc(100% - 5px);
  display: flex;
  align-items: center;
  justify-content: start;
  gap: 0.5rem;
  width: var(--names-width);
  min-height: 0;
  height: 22px;
  padding: 0;
  translate: 0 -50%;
  font: italic 1.05rem var(--font-heading);
}

.species[aria-pressed=true] { background: none; color: var(--primary-text); font-weight: 700 }

/* A full name that fits squeezes the short one to nothing. Any other wraps out of sight, and leaves
   the line to the short one. */
.name { display: flex; flex: 1; flex-wrap: wrap; min-width: 0; height: 22px; overflow: clip; line-height: 22px; text-align: start }
.name > span { overflow: hidden; text-overflow: ellipsis; white-space: nowrap }
.short { flex: 1 1 0 }
.full { flex: 9999 1 auto; padding-right: 2px }

.species::before {
  content: "";
  flex: none;
  width: 11px;
  height: 11px;
  border-radius: 50%;
  background: var(--land);
}

.species.is-homeless::before { border: 1.5px dashed var(--foreground); background: var(--paper) }

@media (width < 30rem) {
  .species { gap: 0.25rem; font-size: 0.95rem }
}

/* One that gets the focus is scrolled clear of the ruler and the chart, which stay in sight. */
.fork, .species { scroll-margin-block: 4rem 12rem }
