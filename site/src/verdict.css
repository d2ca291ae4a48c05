/* It has room to spare, so that the timeline seldom shifts when the words change. */
.verdict { display: flex; align-items: center; gap: 1rem; min-height: 3.25rem }

h2 {
  flex: none;
  margin: 0;
  font: 600 2rem var(--font-heading);
  font-variant-numeric: lining-nums;
  color: var(--crossing);
}

h2.is-free, h2.is-inviting { color: var(--primary-text) }
p { margin: 0; line-height: 1.25; color: var(--muted-foreground) }

@media (width < 36rem) {
  .verdict { display: block; min-height: 5rem }
}
