.coach {
  display: grid;
  grid-template-rows: 1fr auto;
  gap: 0.5rem;
  min-height: 13.25rem;
  padding: 0.75rem;
  border-radius: 4px;
  background: var(--paper);
  box-shadow: 0 0 0 1px var(--faint);
}
.advice p { margin: 0.3rem 0 0; font-size: 0.875rem; line-height: 1.4 }
.wrong { color: var(--wrong) }
.conclusion { font-weight: 600 }
.pencil-row, .pencil-pair, .hint-row { display: flex; flex-wrap: wrap; align-items: center; gap: 0.25rem }
.left { margin-left: auto; color: var(--soft); font-size: 0.8rem; white-space: nowrap }

/* On a narrow screen the card stays at the bottom, where it can be read beside any staff.
   style.css keeps room for it, as --card-room. */
@media (max-width: 60rem) {
  .coach {
    position: fixed;
    inset: auto 0 0;
    z-index: 10;
    grid-template-rows: minmax(0, 1fr) auto;
    min-height: 0;
    max-height: 45dvh;
    padding-block: 0.5rem;
    border-radius: 12px 12px 0 0;
    box-shadow: 0 0 0 1px var(--faint), 0 -6px 18px -8px rgb(40 25 5 / 0.5);
  }
  .advice { overflow-y: auto }
  .advice p { margin-top: 0.1rem; font-size: 0.8rem }

  /* Ink that acts on this sentence, so the other words scroll behind it. */
  .conclusion { position: sticky; bottom: 0; background: var(--paper) }
}

/* A phone held sideways has the height for only one row of buttons. The pencil's get a fixed share
   of it, so that Hint stays under the finger when Ink that goes. */
@media (35rem <= width <= 60rem) and (max-height: 30rem) and (pointer: coarse) {
  .coach { grid-template-columns: auto 1fr; column-gap: 0 }
  .advice { grid-column: 1 / -1 }
  .hint-row { grid-column: 2 }
  .pencil-row { width: min(23rem, 100vw - 20rem); padding-right: 0.25rem }
  .pencil-row, .pencil-pair, .hint-row { flex-wrap: nowrap }
  .coach button { flex-shrink: 1; padding-inline: 0.5rem }
  .pencil-pair button { line-height: 1.1; white-space: normal }
}

/* High contrast drops the shadow that parts the card from the score behind it. */
@media (forced-colors: active) {
  .coach { outline: 1px solid }
}
