@import "stet/look";

@palette { color: #2c4a7c; gray: warm }

:root {
  --font-heading: "Iowan Old Style", "Palatino Linotype", Palatino, Georgia, "Liberation Serif", serif;
  --desk: #f8f3e9;
  --rule: #e2d9c8;
  --chalk: #f3ecdd;
}

/* The scene fills the window, beside a column of controls. */
.studio {
  display: grid;
  grid-template: "scene header" auto "scene panel" minmax(0, 1fr) / minmax(0, 1fr) var(--controls, 23rem);
  height: 100dvh;
  background: var(--desk);
}

/* Where there's room, the Ink step's column widens for its pattern. */
.studio.step-ink { --controls: clamp(23rem, 40vw, 32rem) }

.studio > header { grid-area: header; padding: 1.25rem 1.5rem 0 }
h1 { margin: 0; font-size: 1.7rem; font-weight: 500; letter-spacing: -0.01em }
h1 em { color: #a83a56 }

.panel {
  grid-area: panel;
  display: flex;
  flex-direction: column;
  gap: 1rem;
  padding: 1rem 1.5rem 0;
  overflow-y: auto;
}

.step-ink .panel { gap: 0.6rem }
.panel > * { flex: none; margin: 0 }

.panel > footer {
  position: sticky;
  bottom: 0;
  display: flex;
  gap: 0.5rem;
  margin-top: auto;
  padding: 0.5rem 0 1rem;
  background: var(--desk);
}

.panel > footer button { flex: 1; min-height: 2.6rem }
.panel h2 { margin: 0 0 0.45rem; font: 600 0.8rem var(--font-sans); color: var(--muted-foreground) }
.lead { min-height: 2lh; font: 1.08rem/1.35 var(--font-heading) }
.step-fold .lead { min-height: 3lh }

[role="tablist"] { display: flex; margin-top: 0.5rem; counter-reset: step }
[role="tab"] { flex: 1; justify-content: center; font-size: 1rem; counter-increment: step }
[role="tab"]::before { content: counter(step) / ""; font: italic 1.1em var(--font-heading); color: #a83a56 }

.scene {
  grid-area: scene;
  position: relative;
  display: grid;
  place-items: center;
  container-type: size;
  overflow: clip;
  color: var(--chalk);
  background: radial-gradient(circle at 45% 40%, #39476b, #1b2239 85%);
}

/* Every drawing on the stage but a wide flap's covers the same square, so they share their coordinates. */
#stage { position: relative; aspect-ratio: 1; scroll-margin-top: 10rem }
#stage svg, .flower { position: absolute; inset: 0; width: 100%; height: 100%; overflow: visible }
#surface { touch-action: none; user-select: none; cursor: grab; will-change: transform }
#surface * { pointer-events: none }
.step-ink #surface { cursor: crosshair }
.step-float #surface { cursor: default }
.flower { perspective: 220cqmin; pointer-events: none }

/* Paper fills 88% of the stage, and that has to fit between the corners' controls or below them. */
#stage { width: min(100cqw, 100cqh, max(100cqw - 24rem, 100cqh - 6rem) / 0.88) }

/* Under perspective, Chromium may paint an SVG's overflow at a pixel per step, which freezes it. */
#stage .flap { overflow: hidden }

/* The ring and its help show only to someone who's using the keyboard. */
#surface { outline: none }
.key-cursor { opacity: 0; fill: #10162a80; stroke: #e79a2b; stroke-width: 3; vector-effect: non-scaling-stroke }
#surface:focus-visible .key-cursor, #surface:focus-visible + #key-help { opacity: 1 }

#key-help {
  position: absolute;
  inset: auto 0 0.5rem;
  width: fit-content;
  margin: 0 auto;
  padding: 0.35rem 0.9rem;
  border-radius: 1rem;
  background: #10162ad0;
  opacity: 0;
  pointer-events: none;
}

.history { position: absolute; top: 0.75rem; left: 0.75rem; display: flex; gap: 0.4rem }
.history button { color: inherit; background: #10162a80; border-color: #fff2; box-shadow: none }
.history button:enabled:hover { background: #10162a }

/* Notices go just above the panel's footer, where they cover no paper. */
.toasts { --toasts-inset: auto 1rem 4.25rem auto }

/* A notice's own button would only repeat its ×. See state/notice.stet. */
.toast > button:not(.toast-dismiss) { display: none }

/* A row of pictures to choose from. */
.choices { display: grid; grid-auto-flow: column; grid-auto-columns: 1fr; gap: 0.4rem }
.choices svg { width: 2.9rem; height: auto }

.choices button {
  display: grid;
  justify-items: center;
  gap: 0.15rem;
  padding: 0.45rem 0;
  border: 1px solid transparent;
  border-radius: 0.6rem;
  font-size: 0.8rem;
}

.choices button:hover { background: #fff8 }
.choices button[aria-pressed="true"] { background: #fff; border-color: var(--primary) }

/* In a short window, the Ink step's controls close up to leave room for the pattern. */
@media (width > 46rem) and (height < 50rem) {
  .step-ink .panel { gap: 0.5rem; padding-top: 0.5rem }
  .step-ink .panel > footer { padding-top: 0.25rem }
  .step-ink .lead { font-size: 0.95rem; line-height: 1.2 }
  .step-ink .choices button { display: flex; justify-content: center; align-items: center }
  .step-ink .choices svg { width: 2.4rem }
}

@media (max-width: 46rem) {
  .studio {
    grid-template: "header" auto "scene" min(88vw + 6rem, 80svh) "panel" 1fr / minmax(0, 1fr);
    height: auto;
    min-height: 100dvh;
  }

  .scene { align-items: end }
  .panel { overflow: visible }
  .step-ink .panel { gap: 1rem; padding-top: 0.5rem }
  .studio > header { padding-top: 0.75rem }

  /* Two lines of a notice have to fit over the title, and above the tabs. */
  .toasts { --toasts-inset: 0.25rem 0.75rem auto auto }
  .toast { margin: 0; padding-block: 0.25rem; font-size: 0.875rem; line-height: 1.2 }
}

/* In high contrast, the look gives what's chosen the system's highlight, and leaves our colors on it. */
@media (forced-colors: active) {
  .choices button[aria-pressed="true"] { background: Highlight; border-color: Highlight; color: HighlightText }
  [role="tab"]::before { color: inherit }
}
