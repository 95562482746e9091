path { stroke: white; stroke-width: 3; }

text {
  fill: white;
  stroke: black;
  stroke-linejoin: round;
  stroke-width: 4;
  font-size: 18px;
  font-weight: 700;
  paint-order: stroke;
  text-anchor: middle;
}
