.movable, .knob { cursor: grab; outline: none }
.movable:active, .knob:active { cursor: grabbing }

.path, .arm, .stop { pointer-events: none }
.path { fill: none; stroke: #ffffffb0; stroke-width: 2.5; stroke-dasharray: 2 7; stroke-linecap: round }
.stop { fill: #0d3042; stroke: #fff; stroke-width: 2 }
.arm { stroke: #ffffff90; stroke-width: 2 }
.knob circle { fill: #fff; stroke: #0d3042; stroke-width: 2 }
.knob path { fill: none; stroke: #0d3042; stroke-width: 2.5; stroke-linecap: round; stroke-linejoin: round }
