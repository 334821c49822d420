#!/usr/bin/env node
// Checks how pencil is drawn: that it differs by more than color, that no "?" is hidden, and that the
// score stays put as the card fills. A page test can't read a style, or see what covers what.
import assert from "node:assert/strict";
import { withBuiltPage } from "./support/browser.mjs";

// This runs in the page. It says which of a note in ink, an open one, one in pencil and one in red
// pencil are patterned, on the score and on the strip.
async function patterns({ press }) {
  await press("Treble, beat 1: 3", "Pencil", "Treble, beat 3: 3", "Bass, beat 8: 4");
  const bars = document.querySelectorAll(".overview i");
  return [0, 4, 8, 31].map((note) => [
    getComputedStyle(document.querySelector(`#note-${note} .reading:last-of-type path`)).strokeDasharray,
    getComputedStyle(document.querySelector(`#note-${note} .reading path`)).strokeDasharray,
    getComputedStyle(bars[note]).backgroundImage,
  ]).map(([high, low, bar]) => [high !== "none" || low !== "none", bar !== "none"]);
}

// This runs in the page. It pencils each reading of an anthem by itself, and names what goes wrong.
async function faults({ press }) {
  await press("Anthem", "Pencil");
  const frame = document.querySelector(".scroller");
  const place = () => JSON.stringify(frame.getBoundingClientRect());
  for (const mark of frame.querySelectorAll(".mark")) mark.style.pointerEvents = "auto";
  const found = [];
  let queries = 0;
  for (const reading of frame.querySelectorAll(".cell:not(.given) .reading")) {
    const label = reading.ariaLabel;
    reading.scrollIntoView({ block: "center", inline: "center" });
    const before = place();
    await press(label);
    if (place() !== before) found.push(`${label} moves the score`);
    const query = frame.querySelector(".query");
    if (query) {
      queries++;
      const { x, y, width, height } = query.getBoundingClientRect();
      const isSeen = ([across, down]) => document.elementFromPoint(x + width * across, y + height * down) === query;
      if (![[0.2, 0.5], [0.8, 0.5], [0.5, 0.2], [0.5, 0.8]].every(isSeen)) found.push(`${label} has its ? hidden`);
    }

    await press("Rub out the pencil");
  }

  return queries > 100 ? found : [`only ${queries} pitches were supposed`];
}

// This runs in the page. It leaves no room to spare in the card or the window, so that the new buttons
// bring in a scrollbar, and gives the page's height and the score's place before and after.
async function places({ press }) {
  await press("Tenor, beat 8: 4", "Pencil");
  const book = document.querySelector(".book");
  document.querySelector(".coach").style.minHeight = 0;
  book.style.marginTop = `${innerHeight - book.offsetHeight - 1}px`;
  const measure = () => [book.offsetHeight, JSON.stringify(document.querySelector(".score").getBoundingClientRect())];
  const before = measure();
  await press("Bass, beat 8: 1");
  return [before, measure()];
}

await withBuiltPage(async ({ visit }) => {
  assert.deepEqual(await visit({}, patterns), [[false, false], [false, false], [true, true], [true, true]]);

  for (const [width, height] of [[320, 640], [1920, 1080]]) {
    assert.deepEqual(await visit({ screen: { width, height } }, faults), [], `at ${width} × ${height}`);
  }

  const [before, after] = await visit({ screen: { width: 1280, height: 720 } }, places);
  assert.ok(after[0] > before[0] + 1, "the card didn't grow");
  assert.equal(after[1], before[1]);
});
