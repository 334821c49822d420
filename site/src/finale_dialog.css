.finale {
  color-scheme: dark;
  display: grid;
  grid-template-columns: minmax(0, min(36rem, 100dvh - 6rem)) 21rem;
  align-items: center;
  gap: 1.75rem;
  width: fit-content;
  max-width: calc(100vw - 1.5rem);
  max-height: calc(100dvh - 1.5rem);
  padding: 1.5rem;
  background: radial-gradient(circle at 32% 50%, #33271a, #1b1611 60%);
  color: var(--ink);
}
.finale::backdrop { background: rgb(18 13 8 / 0.8) }
.finale > * { margin: 0 }

.program { display: grid; gap: 0.6rem }
.words { display: contents }
.program p { margin: 0; font-size: 0.875rem }
.program hgroup p { color: var(--soft); font: italic 1rem var(--font-heading) }
.program h2 { margin: 0; font-size: 1.7rem; letter-spacing: 0.05em; text-transform: uppercase }
.program .whereabouts { font: 1rem var(--font-heading) }

.sung-line { display: block; width: 100% }
.staff { stroke: var(--faint) }
.playhead { fill: var(--tag); opacity: 0.55 }

/* A narrow window, or a phone that's held either way. */
@media (max-width: 44rem), (pointer: coarse) and (max-height: 30rem) {
  .finale { grid-template-columns: minmax(0, 24rem); gap: 0.5rem; padding: 0.9rem }
  .program h2 { font-size: 1.3rem }
  .sung-line { order: 1 }
}

/* A swipe on the drawing walks, and doesn't scroll. So on a phone the drawing and the buttons always
   fit, and only the words scroll. */
@media (pointer: coarse) and ((max-width: 44rem) or (max-height: 30rem)) {
  .finale { grid-template-rows: auto minmax(0, 1fr) }
  .room { justify-self: center; width: min(100%, 100dvh - 15rem) }
  .program { grid-template-rows: minmax(0, 1fr) auto; align-self: stretch; min-height: 0 }
  .program .row { gap: 0.25rem }
  .program button { padding-inline: 0.5rem }
  .words { display: grid; align-content: start; gap: inherit; overflow-y: auto }
}

/* Held sideways, it has the words beside the drawing. */
@media (pointer: coarse) and (max-height: 30rem) and (orientation: landscape) {
  .finale { grid-template: minmax(0, 1fr) / minmax(0, calc(100dvh - 3.5rem)) 17rem }
  .room { width: 100% }
}

@media (forced-colors: active) {
  .finale { background: Canvas }
  .staff { stroke: CanvasText }
}
