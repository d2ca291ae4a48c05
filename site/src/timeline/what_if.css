/* It stays in sight while a tall tree scrolls behind it. */
.what-if {
  position: sticky;
  bottom: 0;
  z-index: 2;
  margin: 0.5rem 0 0 -1.25rem;
  padding-left: 1.25rem;
  border-top: 1px solid var(--border);
  background: var(--paper);
}

/* A short window has room for the chart, but not for the advice under it. */
@media (height < 32rem) {
  .what-if { bottom: -3.5rem }
}

h3, .thresholds { margin: 0; padding: 0.35rem 0 }
h3 { font: 600 1.1rem var(--font-heading) }

.chart { position: relative; height: 62px; margin-right: var(--names-width) }

.bar {
  position: absolute;
  bottom: 0;
  display: flex;
  flex-direction: column;
  align-items: stretch;
  gap: 0;
  min-width: 0;
  min-height: 0;
  padding: 0;
  border: 0;
  border-top: 2px solid var(--foreground);
  border-radius: 0;
  background: repeating-linear-gradient(135deg, var(--input) 0 1px, transparent 1px 5px);
}

.bar span { flex: 1; background: var(--land) }
.bar:hover { filter: brightness(1.1) }
.count { position: absolute; translate: -50%; line-height: 1.3; pointer-events: none }

.shade {
  position: absolute;
  inset-block: 0;
  border-inline: 1px dashed var(--foreground);
  background: var(--range);
  pointer-events: none;
}

.marker {
  position: absolute;
  bottom: -6px;
  width: 12px;
  height: 12px;
  translate: -50%;
  border: 2px solid var(--paper);
  border-radius: 50%;
  background: var(--foreground);
  pointer-events: none;
}

.key {
  position: absolute;
  inset: auto auto 0 100%;
  width: var(--names-width);
  margin: 0;
  padding-left: 1rem;
  font-size: 0.8rem;
  line-height: 1.25;
  color: var(--muted-foreground);
}

/* Long advice scrolls, so that it never covers the tree. */
.thresholds { min-height: 3.5rem; max-height: 20dvh; overflow-y: auto; margin-top: 6px; list-style: none; line-height: 1.35 }
.thresholds li { margin: 0 }
