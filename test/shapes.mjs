#!/usr/bin/env node
// Checks that each number on the built page is drawn in its own shape, by where the browser finds
// that shape on the screen.
import assert from "node:assert/strict";
import { withBuiltPage } from "./support/browser.mjs";
import { wholeLesson } from "./support/first_lesson.mjs";

const grid = 16;
const shapeOfNumber = ["triangle", "oval", "rectangle", "triangle", "oval", "rectangle", "diamond"];

// Whether a point is inside each shape, in a box that runs from -1 to 1 with y growing downward.
const ideals = {
  triangle: (x, y) => x <= y,
  // It leans to the right, as a printed note does.
  oval: (x, y) => x * x + y * y + 0.4 * x * y <= 0.96,
  rectangle: () => true,
  diamond: (x, y) => Math.abs(x) + Math.abs(y) <= 1,
};

const ticks = Array.from({ length: grid }, (_, at) => (2 * at + 1) / grid - 1);
const points = ticks.flatMap((y) => ticks.map((x) => [x, y]));

// This runs in the page. For each number that's drawn in a place, it gives the points that its
// shape covers.
async function trace({ press, settle }, labels, place, points) {
  await press(...labels);
  await settle();
  return [...document.querySelectorAll(`${place} .figure`)].map((figure) => {
    const path = figure.querySelector("path");
    path.scrollIntoView({ block: "center", inline: "center" });
    path.style.pointerEvents = "visibleFill";
    const box = path.getBoundingClientRect();
    const covers = ([x, y]) => document
      .elementsFromPoint(box.x + (box.width * (x + 1)) / 2, box.y + (box.height * (y + 1)) / 2)
      .includes(path);
    const { stroke, opacity } = getComputedStyle(path);
    const isInked = stroke !== "none" && opacity === "1";
    return { number: Number(figure.textContent), isInked, covered: points.map(covers) };
  });
}

// The shape that an outline is most like, if it's much like any.
function recognize(covered) {
  const likeness = (isInside) =>
    points.filter(([x, y], at) => isInside(x, y) === covered[at]).length / points.length;
  const [best] = Object.keys(ideals).sort((a, b) => likeness(ideals[b]) - likeness(ideals[a]));
  return likeness(ideals[best]) >= 0.9 ? best : "blot";
}

const places = [
  { place: ".masthead", labels: [] },
  { place: ".score", labels: [] },
  { place: "aside", labels: [] },
  { place: ".help", labels: ["How to play"] },
  { place: ".sung-line", labels: [...wholeLesson, "Hear it in the square"] },
];

await withBuiltPage(async ({ visit }) => {
  for (const { place, labels } of places) {
    const outlines = await visit({}, trace, labels, place, points);
    assert.equal(new Set(outlines.map(({ number }) => number)).size, 7, `${place} lacks a number`);
    for (const { number, isInked, covered } of outlines) {
      const seen = isInked ? recognize(covered) : "blank";
      assert.equal(seen, shapeOfNumber[number - 1], `a ${number} in ${place} looks like a ${seen}`);
    }
  }
});
