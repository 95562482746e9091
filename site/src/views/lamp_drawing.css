svg { display: block; width: 100%; height: auto; fill: none; }
path, polyline, circle { vector-effect: non-scaling-stroke; }

.edges { stroke: #aaa; }
.outline { fill: #f0f0f0; stroke: #777; stroke-linejoin: round; stroke-width: 2; paint-order: stroke; }

polyline, circle { stroke: currentColor; stroke-linejoin: round; stroke-width: 2; }
.leg-behind { stroke-dasharray: 5 4; }
.start-behind { stroke-dasharray: 3 2; }
.arrow { fill: currentColor; }
