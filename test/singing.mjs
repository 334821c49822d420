#!/usr/bin/env node
// Checks that the singing never moves the page up or down, whatever the screen and wherever it's
// scrolled to, and that the score follows it sideways. A page test can't watch every frame.
import assert from "node:assert/strict";
import { withBuiltPage } from "./support/browser.mjs";

// This runs in the page. It sings an anthem from its far end, and puts the page at another height
// for each beat. It names whatever goes wrong.
async function faults({ press }) {
  await press("Go to beat 28");
  const frame = document.querySelector(".scroller");
  const nextFrame = () => new Promise(requestAnimationFrame);
  const sounding = () => frame.querySelector(".beats .sounding");
  const found = new Set();
  const heights = [1, 0, 0.5, 0.25, 0.75];
  let beats = 0;
  await press("Sing it so far");
  for (let beat = sounding(); beat; beat = sounding()) {
    scrollTo(0, heights[beats++ % heights.length] * (document.documentElement.scrollHeight - innerHeight));
    const top = frame.getBoundingClientRect().top;
    while (sounding() === beat) await nextFrame();
    await nextFrame();
    if (frame.getBoundingClientRect().top !== top) found.add("the page moved");
    const sung = sounding()?.getBoundingClientRect();
    const left = frame.querySelector(".margin").getBoundingClientRect().right;
    if (sung && (sung.left < left || sung.right > frame.getBoundingClientRect().right)) found.add("a beat was unseen");
  }

  return beats >= 20 ? [...found] : [`only ${beats} beats were watched`];
}

// This runs in the page. It gives the widths at which starting to sing moves the score, as it does
// if the heading wraps another way.
async function shifts({ press }) {
  const book = document.querySelector(".book");
  const widths = Array.from({ length: innerWidth - 280 }, (_, less) => innerWidth - less);
  const measure = () => widths.map((width) => {
    book.style.width = `${width}px`;
    return document.querySelector(".scroller").getBoundingClientRect().top;
  });
  const silent = measure();
  await press("Sing it so far");
  const singing = measure();
  return widths.filter((_, at) => singing[at] !== silent[at]);
}

const screens = [[320, 568, true], [390, 664, true], [844, 340, true], [1024, 600, true], [960, 600], [1366, 650]];

await withBuiltPage(async ({ visit }) => {
  const problems = [];
  await Promise.all(screens.map(async ([width, height, isPhone]) => {
    const say = (problem) => problems.push(`at ${width} × ${height}: ${problem}`);
    const screen = { width, height, isPhone };
    const widths = await visit({ screen }, shifts);
    if (widths.length > 0) say(`the score moved at ${widths.length} widths, up to ${widths[0]}`);
    for (const fault of await visit({ screen, tune: "anthem-1" }, faults)) say(fault);
  }));

  assert.deepEqual(problems, []);
});
