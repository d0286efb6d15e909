circle { fill: none; stroke: #10162a80; stroke-dasharray: 2 2; vector-effect: non-scaling-stroke }
circle.soaked { stroke-dasharray: none }

ol { display: flex; flex-direction: column; gap: 1px; height: 13rem; margin: 0; padding: 0; isolation: isolate }

/* The rows get thinner as the stack gets thicker. When there's no room for their words, the color
   of the side that's up takes their place. */
li {
  position: relative;
  display: flex;
  flex: 0 1 1.5rem;
  align-items: center;
  gap: 0.45rem;
  margin: 0;
  container-type: size;
  overflow: hidden;
  border-radius: 0.2rem;
  background: linear-gradient(to right, var(--rule) 1.75rem, #fff 0);
  font-size: 0.8rem;
}

li i { align-self: stretch; width: 1.75rem; background: currentColor; transition: opacity 0.15s }
li span { color: var(--foreground); white-space: nowrap }
li small { color: var(--muted-foreground); font-size: 0.72rem }
li b { position: absolute; inset: 0 0 0 auto; width: 0.3rem }
li[aria-current="true"] { z-index: 1; outline: 2px solid #e79a2b }
li[aria-current="true"] span { font-weight: 600 }
@container (max-height: 0.8rem) { li b { left: 1.75rem; width: auto } }

/* In high contrast, a soaked row has a solid block where a bare one has a thin line. Faded ink
   wouldn't show on every background. */
@media (forced-colors: active) {
  li i, li b { forced-color-adjust: none }
  li i { border-left: 2px solid CanvasText; background: Canvas; opacity: 1 !important }
  li.soaked i { background: Highlight }
}

@media (max-width: 46rem) {
  ol { grid-area: layers }
  li { flex-basis: 1.15rem }
}
