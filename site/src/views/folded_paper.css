.resting { filter: drop-shadow(0.15rem 0.35rem 0.45rem #0007) }
.flap { backface-visibility: hidden; will-change: transform, filter }
.flap-shadow { filter: blur(6px); will-change: opacity }

.layer > path { stroke-linejoin: round; vector-effect: non-scaling-stroke }
.face { fill: url(#front); stroke: color-mix(in srgb, currentColor 60%, white) }
.face-down .face { fill: url(#back) }
.fibers { fill: url(#fibers) }

/* Two faint lines stand in for a blurred shadow, which would be slow on so many layers. */
.shade { fill: none; stroke: currentColor; stroke-opacity: 0.14; stroke-width: 4 }
.shade.outer { stroke-opacity: 0.08; stroke-width: 9 }
