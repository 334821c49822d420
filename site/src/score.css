.scroller {
  overflow: auto hidden;
  outline: none;

  /* The shadow stays at the right edge, and the patch of paper covers it once the end is in view. */
  background:
    linear-gradient(to left, var(--paper) 2.5rem, transparent) right / 5rem 100% no-repeat local,
    linear-gradient(to left, var(--faint), transparent) right / 2.5rem 100% no-repeat scroll;
  scroll-padding-inline: 8rem 5rem;
  scrollbar-color: var(--faint) transparent;
}

.score {
  --rung: clamp(11px, (100dvh - 370px) / 34, 15px);
  --head-width: min(var(--rung) * 3.1, 40px);
  --between: 34px;
  --margin: 3.6rem;
  min-width: calc(var(--margin) + var(--beats) * 3.75rem + 3px);

  /* A voice's name reaches halfway to the next staff, and just as far below the last. */
  padding: 0 3px max(1rem, var(--between) / 2) 0;

  /* A reading's button is as wide as its beat, and would make the score scroll when it swells. */
  overflow-x: clip;
}

.line {
  position: relative;
  display: grid;
  grid-template-columns: var(--margin) repeat(var(--beats), 1fr);
}

/* The voices' names stay in view while a long tune scrolls. */
.margin {
  position: sticky;
  left: 0;
  z-index: 4;
  display: flex;
  align-items: center;
  background: var(--paper);
  font: italic 1rem var(--font-heading);
}
.staff .margin { margin-block: calc(var(--between) / -2) }

.beats { margin-bottom: 12px; color: var(--soft) }
.beats button { gap: 2px; margin: 2px; padding-inline: 0; color: inherit }
.beats .sounding { background: var(--ink); color: var(--paper) }

.staff { height: calc(var(--rung) * 8 + 1px) }
.staff + .staff { margin-top: var(--between) }

.thread {
  position: absolute;
  inset: 0 0 0 var(--margin);
  z-index: 1;
  width: calc(100% - var(--margin));
  height: 100%;
  pointer-events: none;
}
.thread line { stroke: var(--ink); stroke-opacity: 0.45; stroke-width: 2; vector-effect: non-scaling-stroke }
.thread .penciled { stroke-dasharray: 3 4 }

.cell {
  position: relative;
  background-image: linear-gradient(var(--faint) 1px, transparent 1px);
  background-size: 100% calc(var(--rung) * 2);
  transition: background-color 0.15s;
}
.thread + .cell { border-left: 2px solid var(--soft) }
.cell.line-end { border-right: 2px solid var(--soft) }
.cell:last-child { border-right: 5px double var(--ink) }
.cell.selected { background-color: var(--wash) }
.cell:is(.hinted, .cited) { border-radius: 6px; outline: 2px dashed var(--tag-edge); outline-offset: -1px }
.cell.hinted { outline: 3px solid var(--tag-edge) }

.reading {
  --head-fill: var(--paper);
  --head-number: currentColor;
  position: absolute;
  left: 0;
  z-index: 2;
  display: grid;
  place-items: center;
  width: 100%;
  height: calc(var(--rung) * 3);
  min-height: 0;
  padding: 0;
  border-radius: 8px;
  background: none;
  translate: 0 -50%;
  outline-offset: -2px;
  cursor: pointer;
  transition: opacity 0.2s, scale 0.2s;
}
.reading[aria-pressed="true"] { --head-fill: currentColor; --head-number: var(--paper) }
.reading:hover, .sounding .reading[aria-pressed="true"] { scale: 1.15 }
.given .reading { --head-fill: var(--ink); --head-edge: var(--ink) }

/* Ink is solid and an open note is hollow. Pencil is shaded, and its edge is dashed. */
.penciled .reading[aria-pressed="true"] {
  --head-fill: var(--graphite);
  --head-number: var(--ink);
  --head-line: 2;
  --head-dashes: 4 3;
}

/* A "?" is drawn over any mark that it meets. */
.reading:has(.query) { z-index: 3 }
.query {
  position: absolute;
  top: calc(50% - var(--rung) * 0.9);
  left: calc(50% + var(--head-width) * 0.36);
  width: 14px;
  border-radius: 50%;
  background: var(--ink);
  color: var(--paper);
  font: 700 12px/14px var(--font-sans);
  text-align: center;
  translate: -50% -50%;
}

/* A settled note's other reading steps back, but can still be reached. */
.settled .reading[aria-pressed="false"] { opacity: 0; scale: 0.8 }
.settled:is(:hover, :focus-within, .selected) .reading[aria-pressed="false"] { opacity: 0.55 }
.won .reading[aria-pressed="false"] { display: none }

.broken .reading[aria-pressed="true"]::before {
  content: "";
  position: absolute;
  z-index: -1;
  width: calc(var(--head-width) * 1.2);
  aspect-ratio: 1;
  border: 2px solid var(--wrong);
  border-radius: 50%;
  background: color-mix(in srgb, var(--wrong) 16%, transparent);
}

.mark {
  position: absolute;
  z-index: 2;
  padding: 1px 4px;
  border-radius: 5px;
  background: var(--tag);
  color: var(--ink);
  font: 600 0.75rem/1.25 var(--font-sans);
  translate: -50% -50%;
  pointer-events: none;
  transition: background-color 0.2s, color 0.2s;
}
.motion { top: 50%; left: 100%; padding-inline: 3px; font-size: 0.7rem }
.distance { top: calc(100% + var(--between) / 2); left: 50% }

/* A distance is tied to the staves above and below it. */
.distance::before, .distance::after {
  content: "";
  position: absolute;
  left: calc(50% - 1px);
  height: 8px;
  border-left: 2px solid var(--tag-edge);
}
.distance::before { bottom: 100% }
.distance::after { top: 100% }
.mark.kept { --tag-edge: var(--faint); background: var(--paper); color: var(--soft); font-weight: 400 }
.mark.unkept { --tag-edge: var(--wrong); background: var(--wrong); color: var(--paper) }

@media (max-width: 60rem) {
  .score { --rung: 11px; --between: 28px; --margin: 3rem; min-width: calc(var(--margin) + var(--beats) * 3.5rem) }
  .beats { margin-bottom: 6px }
  .margin { font-size: 0.9rem }
  .distance::before, .distance::after { height: 5px }

  /* This keeps a hinted note clear of the card at the bottom of the screen. */
  .cell { scroll-margin-bottom: var(--card-room-without-pencil) }
  .score:has(.penciled) .cell { scroll-margin-bottom: var(--card-room) }
}

/* High contrast drops backgrounds, so a note draws its own, in the player's colors. */
@media (forced-colors: active) {
  .cell { --faint: CanvasText; --soft: CanvasText; --tag-edge: CanvasText; forced-color-adjust: none }
  .cell.selected { background-color: color-mix(in srgb, Highlight 20%, Canvas); box-shadow: 0 0 0 4px Highlight }

  /* A thinner line can be lost when a rung isn't a whole number of pixels. */
  .cell { background-image: linear-gradient(CanvasText 2px, transparent 2px) }
  .staff { height: calc(var(--rung) * 8 + 2px) }

  /* A button's border would be mistaken for a line of the staff. */
  .reading { border: none; outline-color: CanvasText }

  .mark { background: Canvas; color: CanvasText; outline: 2px solid CanvasText }
  .mark.kept { outline: none; background: Canvas }
  .mark.unkept { background: CanvasText; color: Canvas }
  .beats .sounding { forced-color-adjust: none; background: Highlight; color: HighlightText }
}
