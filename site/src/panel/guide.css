.guide { display: grid; gap: 0.5rem }
p { margin: 0 }
.note { font: italic 1.1rem var(--font-heading) }

.legend {
  display: grid;
  grid-template-columns: repeat(auto-fit, minmax(17rem, 1fr));
  gap: 0.2rem 1rem;
  margin: 0.1rem 0 0;
  padding: 0;
  font-size: 0.9rem;
  color: var(--muted-foreground);
}

.legend li { display: flex; align-items: center; gap: 0.5rem; margin: 0 }
.swatch { display: grid; flex: none; place-items: center; width: 18px; height: 18px; font-size: 11px }
.pie, .lineage { border: 1.5px solid var(--foreground); border-radius: 50% }
.pie { background: conic-gradient(#e58a5e 33%, #9db4c6 0 67%, #7fb863 0) }
.bar { height: 12px; border-radius: 3px; background: var(--range) }
.alarm { border-radius: 50%; background: var(--foreground); color: var(--paper); font-weight: 800; scale: 0.8 }
.waves { border-radius: 5px; background: var(--crossing); color: var(--paper) }
.lineage { background: #fffdf4; color: #2c7a3f }
.lineage.ghost { border-style: dashed; background: none; color: inherit }

.joined {
  background:
    linear-gradient(#e58a5e 0 0) left / 55% 12px no-repeat,
    linear-gradient(#e58a5e 0 0) right / 100% 3px no-repeat;
}

.keyframe { border: 3px solid var(--foreground); rotate: 45deg; scale: 0.48 }
.touch { border: 3px solid var(--sea); border-radius: 50%; background: #fff; scale: 0.6 }
.ramp { background: currentColor; clip-path: polygon(25% 85%, 75% 85%, 75% 15%) }
