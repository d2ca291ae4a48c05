.app.is-wide { display: grid; grid-template-rows: auto minmax(0, 1fr); height: 100dvh }
.side { height: 100%; overflow: auto; padding: 0.75rem 1rem 0.75rem 1.25rem }
.stacked { display: grid; grid-template-columns: minmax(0, 1fr); gap: 0.5rem; padding: 0.75rem 0.75rem 2rem 1.25rem }

/* In a short window the map shrinks, to leave room for what's under it. */
.atlas { max-width: max((100dvh - 18.5rem) * 1.25, 26rem); margin-inline: auto }

/* The count stays in sight while a tall tree scrolls. */
.history { display: grid; grid-template: auto minmax(0, 1fr) / minmax(0, 1fr); height: 100%; padding-top: 0.75rem }
.history > :global(.headline) { padding-inline: 1.25rem 1rem }
.history > .side { padding-block: 0 }

/* On a phone the chart would hide most of the tree, so it comes into sight only for a drag. */
.stacked:not(.is-moving) :global(.what-if) { position: static }
.stacked.is-moving :global(.fork.is-selected) { z-index: 3 }

/* On a phone, the selection's details stay at the foot of the screen, within reach of the tree.
   They rise only once the finger has lifted, or the tap that chose a fork would press a button too. */
.stacked.is-still > :global(.panel:has(.details)) {
  animation: rise 150ms 60ms backwards;
  position: sticky;
  bottom: 0;
  z-index: 4;
  margin-inline: -1.25rem -0.75rem;
  padding: 0 0.75rem 0.75rem;
  background: var(--paper);
  box-shadow: 0 -4px 16px #0003;
}

@keyframes rise { from { translate: 0 100% } }
