#!/usr/bin/env node
// Kills the browser in the middle of a game, and checks that the player's work is still there.
import assert from "node:assert/strict";
import { withBuiltPage } from "./support/browser.mjs";
import { wholeLesson } from "./support/first_lesson.mjs";

// This runs in the page. A browser writes its first save to disk within seconds, and puts off the
// later ones for much longer.
async function play(press, bursts) {
  await press("Sound as I choose");
  for (const labels of bursts) {
    await press(...labels);
    await new Promise((resolve) => setTimeout(resolve, 6000));
  }
}

// This runs in the page. What a crash took comes back a moment after the page opens.
async function work(press, awaited) {
  const shown = () => document.querySelector(".left")?.textContent;
  for (let tries = 0; tries < 200 && shown() !== awaited; tries++) {
    await new Promise((resolve) => setTimeout(resolve, 100));
  }

  const pencil = [...document.querySelectorAll(".penciled [aria-pressed=true]")];
  return [shown(), ...pencil.map((reading) => reading.ariaLabel)];
}

const trial = ["Pencil", "Bass, beat 8: 4", "Bass, beat 7: 5"];
const penciled = ["Bass, beat 7: 5, in pencil", "Bass, beat 8: 4, in pencil, supposed"];

await withBuiltPage(async (run, crash) => {
  await run(play, [wholeLesson.slice(0, 2), [...wholeLesson.slice(2, 20), ...trial]]);
  await crash();
  assert.deepEqual(await run(work, "7 to go"), ["7 to go", ...penciled]);
}, { isSameVisitor: true });
