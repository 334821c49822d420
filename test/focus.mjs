#!/usr/bin/env node
// Checks that whatever the Tab key stops at can be seen. A page test can't tell that something is
// transparent.
import assert from "node:assert/strict";
import { withBuiltPage } from "./support/browser.mjs";

// This runs in the page. It focuses each tab stop in a place, and names those that stay unseen.
async function unseenStops(press, labels, place) {
  await press("Sound as I choose", ...labels);
  const stops = [...document.querySelectorAll(`${place} *`)].filter(
    (element) => element.tabIndex >= 0 && !element.disabled && element.checkVisibility(),
  );
  if (stops.length === 0) throw new Error(`${place} has no tab stops`);

  const unseen = [];
  for (const stop of stops) {
    stop.focus({ focusVisible: true });
    await Promise.all(stop.getAnimations().map((animation) => animation.finished.catch(() => {})));
    if (!stop.checkVisibility({ opacityProperty: true })) unseen.push(stop.ariaLabel ?? stop.textContent);
  }

  return unseen;
}

const comeBack = ["Next tune", "Previous tune"];

await withBuiltPage(async (run) => {
  assert.deepEqual(await run(unseenStops, ["Treble, beat 1: 6", ...comeBack], ".score"), []);
});
