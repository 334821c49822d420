#!/usr/bin/env node
// Kills the browser in the middle of a game, and checks that the player's work is still there.
import assert from "node:assert/strict";
import { withBuiltPage } from "./support/browser.mjs";
import { wholeLesson } from "./support/first_lesson.mjs";

// This runs in the page. A browser writes its first save to disk within seconds, and puts off the
// later ones for much longer.
async function play(press, bursts) {
  await press("Sound as I choose");
  for (const labels of bursts) {
    await press(...labels);
    await new Promise((resolve) => setTimeout(resolve, 6000));
  }
}

// This runs in the page. What a crash took comes back a moment after the page opens.
async function notesLeft(press, awaited) {
  const shown = () => document.querySelector(".left")?.textContent;
  for (let tries = 0; tries < 200 && shown() !== awaited; tries++) {
    await new Promise((resolve) => setTimeout(resolve, 100));
  }

  return shown();
}

await withBuiltPage(async (run, crash) => {
  await run(play, [wholeLesson.slice(0, 2), wholeLesson.slice(2, 20)]);
  await crash();
  assert.equal(await run(notesLeft, "7 to go"), "7 to go");
}, { isSameVisitor: true });
