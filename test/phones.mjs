#!/usr/bin/env node
// Checks that nothing is out of reach on a small phone, on any screen of the page. A page test can't
// see what covers what, and doesn't zoom out as a phone does when a page is too wide.
import assert from "node:assert/strict";
import { withBuiltPage } from "./support/browser.mjs";
import { wholeLesson } from "./support/first_lesson.mjs";

// This runs in the page. It presses each of `labels`, and names whatever is then out of sight or out
// of reach. If `triesReadings` is set, it goes on to pencil each open reading by itself.
async function faults({ press, settle }, screen, labels, triesReadings) {
  const found = new Set();
  const all = (selector, place = document) =>
    [...place.querySelectorAll(selector)].filter((element) => element.checkVisibility());
  const name = (element) => element.ariaLabel ?? element.textContent.replace(/^\d+ to go/, "… to go");

  function isInSight(element) {
    const { left, top, right, bottom } = element.getBoundingClientRect();
    if (left < 0 || top < 0 || right > screen.width + 0.5 || bottom > screen.height + 0.5) return false;
    const [x, y] = [(left + right) / 2, (top + bottom) / 2];
    const edges = [[x, top + 2], [x, bottom - 2], [left + 2, y], [right - 2, y]];
    return edges.every((point) => element.contains(document.elementFromPoint(...point)));
  }

  // These have to show without any scrolling.
  function look() {
    if (document.documentElement.scrollWidth > screen.width) found.add("the page is too wide");
    if (all(".coach")[0].offsetHeight > screen.height * 0.45 + 0.5) found.add("the card is too tall");
    const isOffered = all(".coach button").some((button) => name(button) === "Ink that");
    const onCard = `.coach button, .left${isOffered ? ", .conclusion" : ""}`;
    for (const part of all(all("dialog").length > 0 ? ".square, .finale button" : onCard)) {
      if (!isInSight(part)) found.add(`“${name(part)}” is out of sight`);
    }

    return isOffered;
  }

  for (const label of labels) {
    await press(label);
    await settle(all("dialog"));
    look();
  }

  if (triesReadings) {
    let offers = 0;
    for (const label of all(".cell:not(.settled) .reading").map(name)) {
      await press(label);
      if (look()) offers++;
      await press("Undo");
    }

    if (offers === 0) found.add("Ink that was never offered");
  }

  // The other buttons may be scrolled to. A finger can't scroll what hides its overflow.
  await settle();
  for (const button of all("button:enabled", all("dialog")[0])) {
    button.scrollIntoView({ block: "center", inline: "center" });
    if (!isInSight(button)) button.scrollIntoView({ block: "start", inline: "center" });
    let isReached = isInSight(button);
    for (let box = button.parentElement; box; box = box.parentElement) {
      const { overflowX, overflowY } = getComputedStyle(box);
      if ((overflowX === "hidden" && box.scrollLeft > 0) || (overflowY === "hidden" && box.scrollTop > 0)) isReached = false;
    }

    if (!isReached) found.add(`“${name(button)}” is out of reach`);
  }

  look();
  return [...found];
}

const hints = (count) => Array(count).fill(["Hint", "Explain", "Write it in"]).flat();

// Each screen is a tune, the buttons that lead to it, and whether to try each reading there.
const screens = {
  "a lesson in pencil": ["lesson-1", ["Pencil"], true],
  "a mistake": ["lesson-1", ["Tenor, beat 8: 4", "Pencil", "Bass, beat 8: 1", "Hint"]],
  "the last anthem": ["anthem-9999", ["Pencil", "Bass, beat 28: 4", "Hint", "Explain"]],
  "a standstill": ["anthem-1", [...hints(79), "Pencil", "Treble, beat 16: 4", "Treble, beat 17: 3", "Hint", "Explain"]],
  "a win": ["lesson-1", [...wholeLesson, "Hear it in the square", "Close"]],
  "the square": ["lesson-1", [...wholeLesson, "Hear it in the square", "Hush"]],
  "the help": ["lesson-1", ["How to play"]],
  "the tunebook": ["lesson-1", [...Array(12).fill(["Bass, beat 8: 4", "Next tune"]).flat(), "Tunebook"]],
  "starting over": ["lesson-1", ["Bass, beat 8: 4", "Start over"]],
};

const phones = [[320, 568], [360, 640], [375, 667], [640, 360], [667, 375], [844, 340]];

await withBuiltPage(async ({ open }) => {
  const problems = [];
  await Promise.all(phones.map(async ([width, height]) => {
    for (const [screen, [tune, labels, triesReadings]] of Object.entries(screens)) {
      const tab = await open({ tune, screen: { width, height, isPhone: true } });
      const found = await tab.run(faults, { width, height }, labels, triesReadings);
      problems.push(...found.map((fault) => `${screen}, at ${width} × ${height}: ${fault}`));
      await tab.close();
    }
  }));

  assert.deepEqual(problems, []);
});
