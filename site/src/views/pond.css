.pond {
  position: absolute;
  inset: 0;
  background:
    radial-gradient(60% 40% at 22% 8%, #9fe0d026, transparent),
    radial-gradient(circle at 50% 48%, #1f7479, #124f5b 45%, #0a2a38 95%);
  transition: opacity 0.7s;
}

@starting-style { .pond { opacity: 0 } }

.ripples span {
  position: absolute;
  top: 50%;
  left: 50%;
  width: 140cqmin;
  aspect-ratio: 1;
  translate: -50% -50%;
  border: 2px solid #c8f5ee;
  border-radius: 50%;
  opacity: 0;
  animation: ripple 6s ease-out infinite;
}

.ripples span:nth-child(2) { animation-delay: 0.35s }
.ripples span:nth-child(3) { animation-delay: 0.8s }

.pad { position: absolute; filter: drop-shadow(0 0 0.5rem #0008); animation: drift 9s ease-in-out infinite alternate }
.pad:nth-child(odd) { --leaf: #3b7a4c; animation-duration: 13s }
.pad:nth-child(even) { --leaf: #5a9450 }
.pad:nth-child(1) { width: 36cqmin; left: -11cqmin; bottom: -12cqmin; rotate: 50deg }
.pad:nth-child(2) { width: 13cqmin; left: 21cqmin; bottom: -3cqmin; rotate: -40deg }
.pad:nth-child(3) { width: 31cqmin; right: -8cqmin; top: -10cqmin; rotate: 215deg }
.pad:nth-child(4) { width: 12cqmin; right: -2cqmin; top: 19cqmin; rotate: -70deg }
.pad:nth-child(5) { width: 9cqmin; left: 1cqmin; top: 13cqmin; rotate: 130deg }
.pad:nth-child(6) { width: 19cqmin; right: 1cqmin; bottom: -3cqmin; rotate: -15deg }
.pad:nth-child(7) { width: 7cqmin; right: 20cqmin; bottom: 1cqmin; rotate: 100deg }
.leaf { fill: var(--leaf); stroke: #9cc477; stroke-opacity: 0.55; stroke-width: 2 }
.vein { fill: none; stroke: #cfe8a8; stroke-opacity: 0.22; stroke-linecap: round }
.dew { fill: #fff4; stroke: #fff6; stroke-width: 0.6 }

/* Each fish swims in a circle around the flower. */
.koi {
  position: absolute;
  top: calc(50% - 5cqmin);
  left: calc(50% - 10cqmin);
  width: 20cqmin;
  fill: #f08a3c;
  opacity: 0.55;
  filter: blur(1px);
  rotate: -50deg;
  transform: translateY(-47cqmin);
  animation: swim 70s linear infinite;
}

.koi + .koi { fill: #f4e9d8; --spots: #d9452b; scale: -0.8 0.8; rotate: 150deg; opacity: 0.35; animation-duration: 52s }
.fins { opacity: 0.6 }
.spots { fill: var(--spots, #fff3e0) }

@keyframes ripple { from { scale: 0.25; opacity: 0.5 } }
@keyframes drift { to { transform: translate(0.8cqmin, 0.6cqmin) rotate(7deg) } }

@keyframes swim {
  from { transform: rotate(0turn) translateY(-47cqmin) }
  to { transform: rotate(1turn) translateY(-47cqmin) }
}

@media (prefers-reduced-motion: reduce) {
  .ripples span, .pad, .koi { animation: none }
}
