#!/usr/bin/env node
// Checks that whatever the Tab key stops at can be seen. A page test can't tell that something is
// transparent.
import assert from "node:assert/strict";
import { withBuiltPage } from "./support/browser.mjs";
import { wholeLesson } from "./support/first_lesson.mjs";

// This runs in the page. It focuses each tab stop in a place, and names those that stay unseen.
async function unseenStops({ press, settle }, labels, place) {
  await press(...labels);
  await settle();
  const stops = [...document.querySelectorAll(`${place} *`)].filter(
    (element) => element.tabIndex >= 0 && !element.disabled && element.checkVisibility(),
  );
  if (stops.length === 0) throw new Error(`${place} has no tab stops`);

  const unseen = [];
  for (const stop of stops) {
    stop.focus({ focusVisible: true });
    await settle();
    if (!stop.checkVisibility({ opacityProperty: true })) unseen.push(stop.ariaLabel ?? stop.textContent);
  }

  return unseen;
}

const comeBack = ["Next tune", "Previous tune"];

// Each screen is the buttons that lead to it, and the part of the page that then takes the focus.
const screens = {
  "a new tune": [[], "body"],
  "a selected note": [["Treble, beat 1: 6"], "body"],
  "a 3, on coming back": [["Treble, beat 1: 3", ...comeBack], "body"],
  "a 6, on coming back": [["Treble, beat 1: 6", ...comeBack], "body"],
  "a hint": [["Treble, beat 1: 6", "Hint"], "body"],
  "pencil that breaks a rule": [["Pencil", "Alto, beat 1: 2"], "body"],
  "pencil, on coming back": [["Pencil", "Treble, beat 1: 6", ...comeBack], "body"],
  "an anthem": [["Anthem"], "body"],
  "a win, on coming back": [[...wholeLesson, ...comeBack], "body"],
  "the square": [[...wholeLesson, "Hear it in the square"], "dialog"],
  "the help": [["How to play"], "dialog"],
  "the tunebook": [["Treble, beat 1: 6", "Tunebook"], "dialog"],
  "starting over": [["Treble, beat 1: 6", "Start over"], "dialog"],
};

await withBuiltPage(async ({ visit }) => {
  const unseen = [];
  for (const [screen, [labels, place]] of Object.entries(screens)) {
    for (const stop of await visit({}, unseenStops, labels, place)) unseen.push(`${screen}: ${stop}`);
  }

  assert.deepEqual(unseen, []);
});
