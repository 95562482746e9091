/* A finger can scroll the page from the room, until there's something selected to drag. */
svg { touch-action: pan-y; user-select: none; }
svg:has(.selected), .sketching { touch-action: none; }
.sketching { cursor: crosshair; }

.sitter { fill: transparent; stroke-dasharray: 6 6; stroke-width: 1.5; cursor: ew-resize; }
.sitter:hover, .sitter.selected { stroke: #fff9; }

polyline, .pool { fill: none; stroke: currentColor; stroke-width: 2; pointer-events: none; }
.pool { stroke-dasharray: 8 8; opacity: 0.7; }
.sketch { stroke-linecap: round; stroke-linejoin: round; stroke-width: 4; }
.way-behind { stroke-dasharray: 5 6; }
.way-off { stroke: #8b8178; stroke-dasharray: 1 6; }

.lamp { opacity: 0.45; }
.lamp:hover, .lamp.selected { opacity: 1; }

/* The clear stroke makes a knob easier to hit. */
.knob {
  fill: currentColor;
  stroke: transparent;
  stroke-width: 20;
  cursor: grab;
  paint-order: stroke;
}

.knob:hover, .knob.selected { stroke: #fff6; }
