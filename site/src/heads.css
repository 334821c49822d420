/* Whatever holds a figure can hollow it out, by setting --head-fill and --head-number, and
   sketch it by setting --head-dashes and --head-line. */
.head { display: block; width: var(--head-width, 2.4rem); height: auto; overflow: visible }
.figure path {
  fill: var(--head-fill, currentColor);
  stroke: var(--head-edge, currentColor);
  stroke-width: var(--head-line, 1.6);
  stroke-dasharray: var(--head-dashes, none);
  stroke-linejoin: round;
  transition: fill 0.15s;
}
.figure text {
  fill: var(--head-number, var(--paper));
  font: 700 15px var(--font-sans);
  text-anchor: middle;
}
.triangle { color: var(--fa) }
.oval { color: var(--sol) }
.rectangle { color: var(--la) }
.diamond { color: var(--mi) }
