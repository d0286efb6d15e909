.twin circle { fill: #0a2a38c0; stroke: #fff; stroke-width: 1.5 }
.twin text { fill: #fff; font-size: 12px; text-anchor: middle; dominant-baseline: central }
