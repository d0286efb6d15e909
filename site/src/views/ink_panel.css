.wells { display: flex; justify-content: space-between; padding: 0.25rem }

.wells button {
  width: 2.4rem;
  height: 2.4rem;
  border-radius: 50%;
  background-image: radial-gradient(circle at 34% 28%, #fff6, #fff0 38%);
}

.wells button[aria-pressed="true"] { box-shadow: 0 0 0 2px var(--desk), 0 0 0 4px var(--primary) }

.clean-heart { align-self: start; align-items: center; min-height: 1.5rem }
.soaking { display: grid; gap: inherit }
.inside { display: grid; grid-template: auto auto / 9.5rem 1fr; grid-auto-flow: column; column-gap: 0.5rem; align-items: start }

/* The pattern shrinks to the height that the rest of the step leaves, until it's as short as the list. */
@media (width > 46rem) {
  .inside :global(.pattern) { max-width: max(13rem, 100dvh - 27.5rem) }
}

/* On a phone, the pattern and the squeeze button come first, so that they show with the bud. */
@media (max-width: 46rem) {
  .soaking {
    order: -1;
    grid-template: "squeeze pattern" auto "layers pattern" 1fr "layers dry" auto / 9.5rem minmax(0, 19rem);
    align-items: start;
    gap: 0.25rem 0.5rem;
  }

  .inside { display: contents }
  .inside h2 { display: none }
  .inside :global(.pattern) { grid-area: pattern }
  .lead { order: 1 }
  footer { order: 2 }
}

/* In high contrast the wells keep their inks, but a brush's line takes the color of its name. */
@media (forced-colors: active) {
  .wells button { forced-color-adjust: none; border: 1px solid CanvasText }
  .wells button[aria-pressed="true"] { box-shadow: 0 0 0 2px Canvas, 0 0 0 6px Highlight }
  .wells button:focus-visible { outline-color: CanvasText; outline-offset: 7px }
  .choices path { stroke: currentColor }
}
