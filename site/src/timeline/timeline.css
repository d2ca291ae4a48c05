/* The rows all keep this much room for their names, so that their ages line up. It grows to hold a
   species' dot and the first two words of its name. */
.timeline {
  --thumb: 18px;
  --names-width: clamp(9.5rem, 1.35rem + var(--name-ems) * 1.05rem, min(25vw, 20rem));
}

@media (width < 30rem) {
  .timeline { --names-width: 7.25rem }
}

.ruler {
  position: sticky;
  top: 0;
  z-index: 3;
  display: grid;
  grid-template-columns: 1fr var(--names-width);
  align-items: center;
  margin-left: -1rem;
  padding: 0.25rem 0 0 1rem;
  background: var(--paper);
}

.ruler > button { margin-left: 1.25rem }
#axis { position: relative; height: 2.9rem }

.tick {
  position: absolute;
  top: 0;
  translate: -50%;
  font-size: 0.8rem;
  color: var(--muted-foreground);
}

/* The slider overhangs the axis by half its thumb, so that the thumb's middle is at the age. */
#axis input {
  position: absolute;
  inset: auto auto 0 calc(var(--thumb) / -2);
  width: calc(100% + var(--thumb));
  max-width: none;
  height: 1.75rem;
  margin: 0;
  appearance: none;
  background: linear-gradient(var(--input), var(--input)) center / calc(100% - var(--thumb)) 2px no-repeat;
  cursor: ew-resize;
}

#axis input::-webkit-slider-thumb {
  appearance: none;
  width: var(--thumb);
  height: var(--thumb);
  border-radius: 50%;
  background: var(--primary);
}

#axis input::-moz-range-thumb {
  width: var(--thumb);
  height: var(--thumb);
  border: 0;
  border-radius: 50%;
  background: var(--primary);
}

.tracks { position: relative; display: flow-root }
.tracks > :global(.grid) { right: var(--names-width) }
