.overview { display: none; margin-bottom: 0.6rem }
.overview.long { display: flex }
@media (max-width: 79rem) { .overview { display: flex } }

button { display: grid; flex: 1; grid-template-columns: 1fr; gap: 2px; min-width: 0; min-height: 0; padding: 4px 2px; border-radius: 3px; cursor: pointer }
button:hover, .here { background: var(--tag) }
i { height: 4px; border-radius: 2px; background: currentColor; color: var(--faint) }
i[data-state="inked"] { color: var(--soft) }
i[data-state="penciled"] { color: var(--ink) }
i[data-state="broken"] { color: var(--wrong) }
i.penciled { border-radius: 0; background: repeating-linear-gradient(to right, currentColor 0 2px, transparent 2px 4px) }

@media (forced-colors: active) {
  i { --soft: CanvasText; --ink: CanvasText; forced-color-adjust: none }
  .here { outline: 3px solid Highlight }
}
