#!/usr/bin/env node
// Kills the browser in the middle of a game, and checks that the player's work is still there.
import assert from "node:assert/strict";
import { withBuiltPage } from "./support/browser.mjs";
import { wholeLesson } from "./support/first_lesson.mjs";

// This runs in the page. A browser writes its first save to disk within seconds, and puts off the
// later ones for much longer.
async function play({ pause, press }, bursts) {
  for (const labels of bursts) {
    await press(...labels);
    await pause(6000);
  }
}

// This runs in the page. What a crash took comes back a moment after the page opens.
async function work({ pause }, awaited) {
  const shown = () => document.querySelector(".left")?.textContent;
  for (let tries = 0; tries < 200 && shown() !== awaited; tries++) await pause(100);
  const pencil = [...document.querySelectorAll(".penciled [aria-pressed=true]")];
  return [shown(), ...pencil.map((reading) => reading.ariaLabel)];
}

const trial = ["Pencil", "Bass, beat 8: 4", "Bass, beat 7: 5"];
const penciled = ["Bass, beat 7: 5, in pencil", "Bass, beat 8: 4, in pencil, supposed"];

await withBuiltPage(async ({ open, crash }) => {
  // This tab is left open, since closing it would save its storage and hide what a crash does.
  const before = await open({ isSameVisitor: true });
  await before.run(play, [wholeLesson.slice(0, 2), [...wholeLesson.slice(2, 20), ...trial]]);
  await crash();

  // Muting is saved too, and nothing may be saved before the work has come back.
  const after = await open({ isSameVisitor: true, mutesChords: false });
  assert.deepEqual(await after.run(work, "7 to go"), ["7 to go", ...penciled]);
});
