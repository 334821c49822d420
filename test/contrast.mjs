#!/usr/bin/env node
// Checks what shows in light and dark high contrast, from pictures of the page. The browser then
// drops backgrounds, which no style that can be read back tells of.
import assert from "node:assert/strict";
import { withBuiltPage } from "./support/browser.mjs";
import { wholeLesson } from "./support/first_lesson.mjs";

// This runs in the page. It gives an element's place, with a little room around it.
async function place({ settle }, selector, room) {
  await settle();
  const { x, y, width, height } = document.querySelector(selector).getBoundingClientRect();
  const [left, top] = [Math.round(x + scrollX) - room, Math.round(y + scrollY) - room];
  return { x: left, y: top, width: Math.round(width) + 2 * room, height: Math.round(height) + 2 * room, scale: 1 };
}

// This runs in the page. It gives a picture's rows, with each pixel's red, green and blue.
async function decode(_helpers, png) {
  const bitmap = await createImageBitmap(new Blob([Uint8Array.from(atob(png), (byte) => byte.charCodeAt(0))]));
  const pen = new OffscreenCanvas(bitmap.width, bitmap.height).getContext("2d");
  pen.drawImage(bitmap, 0, 0);
  const { data, width, height } = pen.getImageData(0, 0, bitmap.width, bitmap.height);
  const color = (at) => [...data.slice(at, at + 3)];
  return Array.from({ length: height }, (_, y) => Array.from({ length: width }, (_, x) => color(4 * (y * width + x))));
}

async function picture(tab, clip) {
  return tab.run(decode, (await tab.send("Page.captureScreenshot", { clip })).data);
}

const standsOut = (one, other) => one.some((amount, at) => Math.abs(amount - other[at]) >= 100);
const shareOf = (items, test) => items.filter(test).length / items.length;

// A line is a row that stands out from the page for most of the staff's width.
function linesIn(rows) {
  const isLine = rows.map((row) => shareOf(row, (pixel) => standsOut(pixel, rows[0][0])) > 0.7);
  return isLine.filter((is, y) => is && !isLine[y - 1]).length;
}

// Puts an element in each state in turn, and names those that look alike. A state is a value of
// `attribute`, beside any others that it has. The element is left as it was.
async function alikePairs(tab, selector, states, attribute = "class") {
  const clip = await tab.run(place, selector, 4);
  const before = await tab.run((_helpers, it, name) => document.querySelector(it).getAttribute(name) ?? "", selector, attribute);
  const others = before.split(" ").filter((value) => !states.includes(value));
  const set = (text) => tab.run((_helpers, it, ...pair) => document.querySelector(it).setAttribute(...pair), selector, attribute, text);
  const pictures = [];
  for (const state of states) {
    await set([...others, state].join(" "));
    await tab.run(place, selector, 0);
    pictures.push((await picture(tab, clip)).flat());
  }

  await set(before);
  const isAlike = (one, other) => shareOf(one, (pixel, at) => standsOut(pixel, other[at])) < 0.03;
  return states.flatMap((state, at) =>
    states.slice(0, at).filter((_, earlier) => isAlike(pictures[at], pictures[earlier])).map((other) => `${other} and ${state}`),
  );
}

// Each part of the page that shows its state by a color or a shade.
const parts = [
  ["#note-13", ["usual", "selected", "hinted", "cited"]],
  ["#note-8 .mark", ["usual", "kept", "unkept"]],
  ["#note-12 .mark", ["usual", "kept", "unkept"]],
  ["#beat-0", ["usual", "sounding"]],
  [".rules li", ["usual", "broken", "cited"]],
  [".overview button", ["usual", "here"]],
  [".overview i", ["open", "inked", "broken"], "data-state"],
  [".overview button:nth-child(4) i:nth-child(2)", ["usual", "penciled"]],
];

const voices = ["Treble", "Alto", "Tenor", "Bass"];
const problems = [];
await withBuiltPage(async ({ open }) => {
  for (const scheme of ["light", "dark"]) {
    const say = (problem) => problems.push(`in ${scheme}: ${problem}`);
    const tab = await open({ screen: { width: 1200, height: 900 } });
    const features = [{ name: "forced-colors", value: "active" }, { name: "prefers-color-scheme", value: scheme }];
    await tab.send("Emulation.setEmulatedMedia", { features });
    const shown = await tab.run(async ({ press }) => {
      await press("Treble, beat 3: 6", "Treble, beat 4: 4", "Alto, beat 4: 1");
      const marked = ["#note-13.selected", "#note-8 .unkept", "#note-12 .kept", "#note-25 .motion:not(.kept, .unkept)"];
      return marked.map((part) => document.querySelector(part)?.textContent);
    });
    assert.deepEqual(shown, ["14", "step", "4th", "leap"]);

    const look = async (selector) => picture(tab, await tab.run(place, selector, 4));
    async function countLines(staff) {
      const lines = linesIn(await look(staff));
      if (lines !== 5) say(`${staff} has ${lines} lines`);
    }

    // The window's height sets how far apart the lines are.
    for (const height of [720, 760, 768, 815, 900]) {
      await tab.setScreen({ width: 1200, height });
      for (const voice of voices) await countLines(`.staff[aria-label=${voice}]`);
    }

    for (const [selector, ...states] of parts) {
      for (const pair of await alikePairs(tab, selector, ...states)) say(`${selector} looks alike when ${pair}`);
    }

    await tab.run(({ press }, labels) => press("Start over", "Rub them out", ...labels), wholeLesson);
    await tab.run(({ press }) => press("Hear it in the square", "Hush"));
    for (const voice of voices) {
      await countLines(`.sung-line [data-voice=${voice} i] .staff`);
      const name = (await look(`.side[data-voice=${voice} i] .name`)).flat();
      if (shareOf(name, (pixel) => standsOut(pixel, name[0])) < 0.03) say(`the square doesn't name the ${voice}`);
    }

    await tab.close();
  }

  assert.deepEqual(problems, []);
});
