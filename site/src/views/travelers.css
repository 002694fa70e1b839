text {
  fill: currentColor;
  stroke: white;
  stroke-width: 6;
  stroke-linejoin: round;
  paint-order: stroke;
  font: 700 23px var(--font-heading);
  text-anchor: middle;
}
