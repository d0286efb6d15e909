.pattern {
  position: relative;
  aspect-ratio: 1;
  border-radius: 0.6rem;
  background: radial-gradient(#1f7479, #0f4350);
}

/* The browser keeps each drawing's pixels apart, so a change to one paints none of the others. */
svg { position: absolute; inset: 0; width: 100%; height: 100%; will-change: transform }

.paper { fill: url(#front); stroke-opacity: 0.6; stroke-linejoin: round; vector-effect: non-scaling-stroke }
