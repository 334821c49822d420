.overview { display: none; margin-bottom: 0.6rem }
.overview.long { display: flex }
@media (max-width: 79rem) { .overview { display: flex } }

button { display: grid; flex: 1; grid-template-columns: 1fr; gap: 2px; min-width: 0; min-height: 0; padding: 4px 2px; border-radius: 3px; cursor: pointer }
button:hover, .here { background: var(--tag) }
i { height: 4px; border-radius: 2px; background: var(--faint) }
i[data-state="chosen"] { background: var(--soft) }
i[data-state="broken"] { background: var(--wrong) }
