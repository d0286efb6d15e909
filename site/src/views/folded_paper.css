.resting { filter: drop-shadow(0.15rem 0.35rem 0.45rem #0007) }
.flap { backface-visibility: hidden; will-change: transform, filter }
.flap-shadow { filter: blur(6px); will-change: opacity }

.layer path { stroke-linejoin: round }
.face { fill: url(#front); stroke: color-mix(in srgb, currentColor 45%, #fffaf0); stroke-width: 2600 }
.face-down .face { fill: url(#back) }
.fibers { fill: url(#fibers) }

/* Two faint lines stand in for a blurred shadow, which would be slow on so many layers. */
.shade { fill: none; stroke: #3a1620; stroke-opacity: 0.06; stroke-width: 7000 }
.shade.wide { stroke-opacity: 0.04; stroke-width: 16000 }
