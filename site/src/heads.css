/* Whatever holds a figure can hollow it out, by setting --head-fill and --head-number. */
.head { display: block; width: var(--head-width, 2.4rem); height: auto; overflow: visible }
.figure path {
  fill: var(--head-fill, currentColor);
  stroke: var(--head-edge, currentColor);
  stroke-width: 1.6;
  stroke-linejoin: round;
  transition: fill 0.15s;
}
.figure text {
  fill: var(--head-number, var(--paper));
  font: 700 15px var(--font-sans);
  text-anchor: middle;
}
.triangle { color: var(--fa) }
.oval { color: var(--sol) }
.rectangle { color: var(--la) }
.diamond { color: var(--mi) }
