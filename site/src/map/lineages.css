.site { transition: translate 250ms }

.sprout { animation: sprout 300ms }
.sprout circle { fill: #fffdf4; stroke: #17402b; stroke-width: 2 }
.sprout path { fill: #2c7a3f }
@keyframes sprout { from { scale: 0 } }

.sprout.is-selected circle { fill: #ffe866; stroke-width: 3 }

.sprout.is-ghost { scale: 0.8 }
.sprout.is-ghost circle { fill: #ffffff38; stroke-dasharray: 5 4 }
.sprout.is-ghost.is-selected circle { fill: #ffe86680; stroke-width: 2 }
.sprout.is-ghost path { fill: #17402b90 }

.journey { color: #fffdf4; pointer-events: none }
.journey.is-crossing { color: #ff8a75 }
.trail { fill: none; stroke: currentColor; stroke-width: 4; stroke-linecap: round }
.is-crossing .trail { stroke-dasharray: 9 9 }
.head { fill: currentColor; stroke: #0d3042; stroke-width: 1.5 }

@media (prefers-reduced-motion: reduce) {
  .site { transition: none }
  .sprout { animation: none }
}
