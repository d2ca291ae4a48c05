.pad { fill: #06202c55; cursor: crosshair }
.stroke { fill: #ffffff30; stroke: #fff; stroke-width: 3; stroke-linejoin: round; pointer-events: none }

.buttons {
  position: absolute;
  inset: 0.6rem 0.6rem auto 7rem;
  display: flex;
  flex-wrap: wrap;
  justify-content: end;
  align-items: center;
  gap: 0.4rem;
  pointer-events: none;
}

.buttons button { pointer-events: auto }
.buttons p { margin: 0; color: #f4efe0; text-shadow: 0 1px 3px #06202c }
