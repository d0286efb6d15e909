line, path, circle {
  fill: none;
  stroke-linecap: round;
  stroke-linejoin: round;
  vector-effect: non-scaling-stroke;
}

.template { stroke: var(--chalk); stroke-opacity: 0.16 }
.template circle { stroke-dasharray: 1 7; stroke-opacity: 0.35 }

.template text {
  fill: var(--chalk);
  fill-opacity: 0.7;
  stroke: none;
  font: italic 18px var(--font-heading);
  text-anchor: middle;
  dominant-baseline: central;
}

.suggestion { stroke: currentColor; stroke-width: 1.6 }
.suggestion line { stroke-dasharray: 7 7 }

.crease { stroke: #e79a2b; stroke-width: 2; stroke-dasharray: 9 7 }
