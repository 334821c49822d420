.rules ol { display: grid; gap: 0.15rem; margin: 0.4rem -0.5rem 0; padding: 0; list-style: none }
.rules li { margin: 0; padding: 0.25rem 0.5rem; border-radius: 6px; font-size: 0.85rem; line-height: 1.35 }
.rules strong { font: 700 0.95rem/1 var(--font-heading) }
.rules .cited { background: var(--tag) }
.rules .broken { background: color-mix(in srgb, var(--wrong) 14%, transparent) }
.rules .broken strong { color: var(--wrong) }

.marks-key { display: flex; flex-wrap: wrap; gap: 0.3rem 1.1rem; margin: 0; font-size: 0.8rem }
.marks-key div { display: flex; align-items: baseline; gap: 0.35rem }
.marks-key dt { padding: 0 4px; border-radius: 5px; background: var(--tag); color: var(--ink); font-size: 0.75rem; font-weight: 600 }
.marks-key dd { margin: 0; color: var(--soft) }

@media (forced-colors: active) {
  .rules .cited { outline: 2px dashed }
  .rules .broken { outline: 3px solid }
}
