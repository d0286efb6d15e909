.wet-ink { display: grid; grid-template-columns: 9.5rem 1fr; gap: 0.5rem; align-items: start }
.dry { display: flex; flex-wrap: wrap; align-items: center; gap: 0.1rem 0.5rem }
p { margin: 0; font-size: 0.8rem; color: var(--muted-foreground) }

/* A finger that rests on it mustn't scroll the page or select its words. */
.squeeze button { width: 100%; touch-action: none; user-select: none; -webkit-touch-callout: none }
.squeeze button:disabled { pointer-events: none }
.squeeze button.held { background: var(--primary); border-color: var(--primary); color: #fff }

@media (max-width: 46rem) {
  .wet-ink { display: contents }
  .squeeze { grid-area: squeeze }
  .dry { grid-area: dry; margin-top: 0.25rem }
}

@media (forced-colors: active) {
  .squeeze button.held { forced-color-adjust: none; background: Highlight; color: HighlightText }
}
