.tune-heading { display: flex; flex-wrap: wrap; align-items: center; gap: 0.25rem 1rem; margin-bottom: 0.5rem }
.tune-heading hgroup { display: flex; flex-wrap: wrap; align-items: baseline; gap: 0 0.75rem; margin-right: auto }
.tune-heading h2 { margin: 0; font-size: 1.5rem; letter-spacing: 0.06em; text-transform: uppercase }
.tune-heading p { margin: 0; color: var(--soft); font: italic 1rem var(--font-heading) }
.toolbar { display: flex; align-items: center; gap: 0.15rem }
.tune-heading nav { display: flex; align-items: center; font-family: var(--font-heading); white-space: nowrap }

/* If its width changed with its words, the heading could wrap anew and move the score. */
.sing { flex: none; width: 7.5rem; padding-inline: 0 }
.pencil[aria-pressed="true"] { background: var(--ink); color: var(--paper) }

@media (max-width: 40rem) {
  .tune-heading { justify-content: space-between; gap: 0.25rem 0; margin-bottom: 0.1rem }
  .tune-heading hgroup { flex: 1 }
  .toolbar { order: 1; width: 100% }
  .tune-heading h2 { font-size: 1.1rem }
  .tune-heading p { font-size: 0.85rem }
}

/* Buttons are larger for a finger. They narrow to fit the row, and wrap if that isn't enough. */
@media (max-width: 40rem) and (pointer: coarse) {
  .toolbar { flex-wrap: wrap }
  .toolbar .icon { flex: 1 1 1.5rem; min-width: 0; max-width: var(--control-height) }
}

@media (max-width: 22rem), (max-width: 24rem) and (pointer: coarse) {
  .pencil span { position: absolute; width: 1px; overflow: hidden; clip-path: inset(50%) }
}
