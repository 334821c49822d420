.square { display: block; width: 100%; border-radius: 8px; cursor: grab; touch-action: none; user-select: none }
.square:active { cursor: grabbing }
.square:focus { outline: none; box-shadow: none }
.square:focus-visible .halo { stroke: var(--ink); stroke-width: 1 }
.square text { text-anchor: middle }

.floor { fill: #3a2b1c; stroke: #54402a }
.bench { fill: #54402a }

/* A side takes the color of the shape that it's singing. */
.side { color: #8a775d }
.side[data-shape="triangle"] { color: var(--fa) }
.side[data-shape="oval"] { color: var(--sol) }
.side[data-shape="rectangle"] { color: var(--la) }
.side[data-shape="diamond"] { color: var(--mi) }

.coat { fill: currentColor; transition: fill 0.15s }
.singer circle { fill: #6b4a2e }
.singer:nth-of-type(3n) circle { fill: #2e2119 }
.singer:nth-of-type(4n + 1) circle { fill: #a89a88 }
.tunebook { fill: var(--ink); opacity: 0.75 }
.name { fill: var(--ink); font: italic 12px var(--font-heading); dominant-baseline: middle }
.sung circle { fill: var(--paper); stroke: currentColor; stroke-width: 1.5; transition: stroke 0.15s }
.syllable { fill: currentColor; font: italic 700 11px var(--font-heading) }

.ripple { fill: none; stroke: currentColor; stroke-width: 2; stroke-linecap: round; opacity: 0; animation: ripple 0.9s ease-out }
@keyframes ripple {
  from { opacity: 0.9; translate: 0 4px }
  to { opacity: 0; translate: 0 66px }
}

.listener { fill: var(--ink) }
.listener circle { fill: #8a5d3b }
.listener .halo { fill: rgb(255 230 170 / 0.14); stroke: none }
.listener text { font: italic 9px var(--font-heading); translate: 0 6px }

@media (forced-colors: active) {
  .name { fill: CanvasText }
}
