.grid { position: absolute; inset: 0; pointer-events: none }
.rule, .playhead { position: absolute; inset-block: 0; translate: -50% }
.rule { width: 1px; background: var(--border) }
.playhead { width: 2px; background: var(--primary) }
