#!/usr/bin/env node
// Checks that nothing is out of reach on a small phone, on any screen of the page. A page test can't
// see what covers what, and doesn't zoom out as a phone does when a page is too wide.
import assert from "node:assert/strict";
import { withBuiltPage } from "./support/browser.mjs";
import { wholeLesson } from "./support/first_lesson.mjs";

// This runs in the page. It names whatever has to show without any scrolling, and doesn't.
function outOfSight({ isInSight, labelOf, shown }, screen) {
  const found = [];
  if (document.documentElement.scrollWidth > screen.width) found.push("the page is too wide");
  if (shown(".coach")[0].offsetHeight > screen.height * 0.45 + 0.5) found.push("the card is too tall");
  const isOffered = shown(".coach button").map(labelOf).includes("Ink that");
  const onCard = `.coach button, .left${isOffered ? ", .conclusion" : ""}`;
  for (const part of shown(shown("dialog").length > 0 ? ".square, .finale button" : onCard)) {
    if (!isInSight(part, screen)) found.push(`“${labelOf(part).replace(/^\d+ to go/, "… to go")}” is out of sight`);
  }

  return found;
}

// This runs in the page. It names each button that can't be scrolled to. A finger can't scroll what
// hides its overflow.
async function outOfReach({ isInSight, labelOf, settle, shown }, screen) {
  const found = [];
  await settle();
  for (const button of shown("button:enabled", shown("dialog")[0])) {
    button.scrollIntoView({ block: "center", inline: "center" });
    if (!isInSight(button, screen)) button.scrollIntoView({ block: "start", inline: "center" });
    let isReached = isInSight(button, screen);
    for (let box = button.parentElement; box; box = box.parentElement) {
      const { overflowX, overflowY } = getComputedStyle(box);
      if ((overflowX === "hidden" && box.scrollLeft > 0) || (overflowY === "hidden" && box.scrollTop > 0)) isReached = false;
    }

    if (!isReached) found.push(`“${labelOf(button)}” is out of reach`);
  }

  return found;
}

const labelsOf = (tab, selector) => tab.run(({ labelOf, shown }, it) => shown(it).map(labelOf), selector);

// Presses a button, lets any dialog finish opening, and names what's then out of sight.
async function pressAndLook(tab, screen, label) {
  await tab.run(async ({ press, settle, shown }, it) => {
    await press(it);
    await settle(shown("dialog"));
  }, label);
  return tab.run(outOfSight, screen);
}

// Pencils each open reading by itself, and names what's out of sight with any of them.
async function tryReadings(tab, screen) {
  const found = [];
  let wasOffered = false;
  for (const label of await labelsOf(tab, ".cell:not(.settled) .reading")) {
    found.push(...await pressAndLook(tab, screen, label));
    wasOffered ||= (await labelsOf(tab, ".coach button")).includes("Ink that");
    await tab.run(({ press }) => press("Undo"));
  }

  return wasOffered ? found : [...found, "Ink that was never offered"];
}

const hints = (count) => Array(count).fill(["Hint", "Explain", "Write it in"]).flat();

// Each scene is a tune, the buttons that lead to it, and whether to try each reading there.
const scenes = {
  "a lesson in pencil": ["lesson-1", ["Pencil"], true],
  "a mistake": ["lesson-1", ["Tenor, beat 8: 4", "Pencil", "Bass, beat 8: 1", "Hint"]],
  "the last anthem": ["anthem-9999", ["Pencil", "Bass, beat 28: 4", "Hint", "Explain"]],
  "a standstill": ["anthem-1", [...hints(79), "Pencil", "Treble, beat 16: 4", "Treble, beat 17: 3", "Hint", "Explain"]],
  "a win": ["lesson-1", [...wholeLesson, "Hear it in the square", "Close"]],
  "the square": ["lesson-1", [...wholeLesson, "Hear it in the square", "Hush"]],
  "the help": ["lesson-1", ["How to play"]],
  "the tunebook": ["lesson-1", [...Array(12).fill(["Bass, beat 8: 4", "Next tune"]).flat(), "Tunebook"]],
  "starting over": ["lesson-1", ["Bass, beat 8: 4", "Start over"]],
};

const phones = [[320, 568], [360, 640], [375, 667], [640, 360], [667, 375], [844, 340]];

await withBuiltPage(async ({ open }) => {
  const problems = new Set();
  await Promise.all(phones.map(async ([width, height]) => {
    const screen = { width, height, isPhone: true };
    for (const [scene, [tune, labels, triesReadings]] of Object.entries(scenes)) {
      const say = (faults) => faults.forEach((fault) => problems.add(`${scene}, at ${width} × ${height}: ${fault}`));
      const tab = await open({ tune, screen });
      for (const label of labels) say(await pressAndLook(tab, screen, label));
      if (triesReadings) say(await tryReadings(tab, screen));
      say(await tab.run(outOfReach, screen));

      // The search for buttons has scrolled the page, which mustn't have hidden anything.
      say(await tab.run(outOfSight, screen));
      await tab.close();
    }
  }));

  assert.deepEqual([...problems], []);
});
