figure { width: 100%; max-width: 20rem; margin: -0.4rem auto 0 }
svg { display: block; width: 100%; overflow: visible }
figcaption { margin: -0.25rem 0 0; color: var(--soft); font-size: 0.75rem; text-align: center }

.ring { fill: none; stroke: var(--soft); stroke-dasharray: 1 4; stroke-linecap: round }
line { stroke: var(--ink); stroke-opacity: 0.45; stroke-width: 2 }
line.clash { stroke: var(--wrong); stroke-opacity: 1; stroke-width: 4 }
.silent { --head-fill: var(--desk); --head-number: currentColor }
.names { fill: var(--ink); font: italic 14px var(--font-heading) }
