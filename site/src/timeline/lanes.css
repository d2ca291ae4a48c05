.lanes { position: relative; padding: 0.35rem 0; border-top: 1px solid var(--border) }
.lane { position: relative; height: 19px; margin-right: var(--names-width) }
.lane.is-selected { background: color-mix(in oklab, var(--land) 22%, transparent) }

.spell { position: absolute; top: 50%; height: 3px; translate: 0 -50%; background: var(--land) }
.spell.is-joined { height: 12px }

.keyframe {
  top: 50%;
  width: 8px;
  height: 8px;
  rotate: 45deg;
  border: 1.5px solid var(--foreground);
  background: var(--paper);
}

.keyframe:hover { background: var(--foreground) }

/* These stand just outside their dates, so that a keyframe of the same date doesn't hide them. */
.edge { top: 50%; width: 8px; height: 12px; color: var(--muted-foreground) }
.edge::after { content: ""; position: absolute; inset: 0; background: currentColor }
.edge:hover { color: var(--foreground) }
.emergence { margin-left: -11px }
.emergence::after { clip-path: polygon(0 100%, 100% 100%, 100% 0) }
.sinking { margin-left: 11px }
.sinking::after { clip-path: polygon(0 100%, 100% 100%, 0 0) }

button {
  position: absolute;
  inset: 0 auto 0 calc(100% + 1rem);
  justify-content: start;
  width: calc(var(--names-width) - 1rem);
  min-height: 0;
  padding: 0;
  font-size: 0.9rem;
}

button span { overflow: hidden; text-overflow: ellipsis; white-space: nowrap }
button[aria-pressed=true] { background: none; color: var(--primary-text); font-weight: 700 }
