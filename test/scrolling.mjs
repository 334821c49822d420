#!/usr/bin/env node
// Checks that the score scrolls only sideways, and only as far as its beats go, and that no note or
// mark is cut off. A page test can't see what's merely hidden.
import assert from "node:assert/strict";
import { withBuiltPage } from "./support/browser.mjs";

// This runs in the page. It names what doesn't fit, at each size of type that a visitor may have set.
async function misfits({ press, settle }, level) {
  await press(level);
  const frame = document.querySelector(".scroller");
  const cells = [...frame.querySelectorAll(".cell")];
  const found = [];

  async function measure(state) {
    for (const fontSize of ["12px", "16px", "24px"]) {
      document.documentElement.style.fontSize = fontSize;
      await settle();
      const say = (problem) => found.push(`${state}, in ${fontSize} type: ${problem}`);
      const spill = frame.scrollHeight - frame.clientHeight;
      if (spill > 0) say(`${spill}px too tall`);
      const score = frame.querySelector(".score").getBoundingClientRect();
      const wide = frame.scrollWidth - Math.round(score.width);
      if (wide > 0) say(`${wide}px too wide`);
      const top = frame.getBoundingClientRect().top;
      const isCut = (part) => {
        const box = part.getBoundingClientRect();
        return box.top < top || box.bottom > top + frame.clientHeight || box.right > score.right;
      };
      if ([...frame.querySelectorAll(".head, .mark")].some(isCut)) say("a note or a mark is cut off");
    }
  }

  await measure("blank");

  // A note reaches farthest when it's low, ringed as a mistake, and swollen as it's sung.
  for (const cell of cells) {
    const readings = [...cell.querySelectorAll(".reading")];
    await press(readings.sort((a, b) => b.offsetTop - a.offsetTop)[0].ariaLabel);
  }

  for (const cell of cells) cell.classList.add("broken", "sounding");
  await measure("at its largest");
  return found;
}

const sizes = [[320, 640], [960, 600], [961, 600], [1280, 720], [1366, 768], [1500, 815], [1920, 1080]];
const problems = [];
for (const [width, height] of sizes) {
  await withBuiltPage(async ({ visit }) => {
    for (const level of ["Lesson", "Hymn", "Anthem"]) {
      const found = await visit({ screen: { width, height } }, misfits, level);
      problems.push(...found.map((misfit) => `${level} at ${width} × ${height}, ${misfit}`));
    }
  });
}

assert.deepEqual(problems, []);
