#!/usr/bin/env node
// Checks what shows in light and dark high contrast, from pictures of the page. The browser then
// drops backgrounds, which no style that can be read back tells of.
import assert from "node:assert/strict";
import { withBuiltPage } from "./support/browser.mjs";

// This runs in the page. It gives an element's place, with a little room around it.
async function place(_press, selector, room) {
  await Promise.allSettled(document.getAnimations().map((animation) => animation.finished));
  const { x, y, width, height } = document.querySelector(selector).getBoundingClientRect();
  const [left, top] = [Math.round(x + scrollX) - room, Math.round(y + scrollY) - room];
  return { x: left, y: top, width: Math.round(width) + 2 * room, height: Math.round(height) + 2 * room, scale: 1 };
}

// This runs in the page. It gives a picture's rows, with each pixel's lightness from 0 to 255.
async function decode(_press, png) {
  const bitmap = await createImageBitmap(new Blob([Uint8Array.from(atob(png), (byte) => byte.charCodeAt(0))]));
  const pen = new OffscreenCanvas(bitmap.width, bitmap.height).getContext("2d");
  pen.drawImage(bitmap, 0, 0);
  const { data, width, height } = pen.getImageData(0, 0, bitmap.width, bitmap.height);
  const lightness = (at) => Math.round(0.3 * data[at] + 0.59 * data[at + 1] + 0.11 * data[at + 2]);
  return Array.from({ length: height }, (_, y) => Array.from({ length: width }, (_, x) => lightness(4 * (y * width + x))));
}

async function picture(tab, clip) {
  return tab.run(decode, (await tab.send("Page.captureScreenshot", { clip })).data);
}

const standsOut = (one, other) => Math.abs(one - other) >= 100;
const shareOf = (items, test) => items.filter(test).length / items.length;

// A line is a row that stands out from the page for most of the staff's width.
function linesIn(rows) {
  const isLine = rows.map((row) => shareOf(row, (pixel) => standsOut(pixel, rows[0][0])) > 0.7);
  return isLine.filter((is, y) => is && !isLine[y - 1]).length;
}

// Says whether an element would look plainly different with each of these classes in place of the
// others. It's left as it was.
async function alikePairs(tab, selector, classes) {
  const clip = await tab.run(place, selector, 4);
  const before = await tab.run((_, it) => document.querySelector(it).getAttribute("class") ?? "", selector);
  const kept = before.split(" ").filter((name) => !classes.includes(name));
  const dress = (names) => tab.run((_, it, text) => document.querySelector(it).setAttribute("class", text), selector, names);
  const pictures = [];
  for (const name of classes) {
    await dress([...kept, name].join(" "));
    await tab.run(place, selector, 0);
    pictures.push((await picture(tab, clip)).flat());
  }

  await dress(before);
  const isAlike = (one, other) => shareOf(one, (pixel, at) => standsOut(pixel, other[at])) < 0.04;
  return classes.flatMap((name, at) =>
    classes.slice(0, at).filter((_, earlier) => isAlike(pictures[at], pictures[earlier])).map((other) => `${other} and ${name}`),
  );
}

const states = [
  ["#note-13", ["usual", "selected"]],
  ["#note-8 .mark", ["usual", "kept", "unkept"]],
  ["#note-12 .mark", ["usual", "kept", "unkept"]],
];

const problems = [];
await withBuiltPage(async (_run, _crash, open) => {
  for (const scheme of ["light", "dark"]) {
    const say = (problem) => problems.push(`in ${scheme}: ${problem}`);
    const tab = await open({ size: { width: 1200, height: 900 } });
    const features = [{ name: "forced-colors", value: "active" }, { name: "prefers-color-scheme", value: scheme }];
    await tab.send("Emulation.setEmulatedMedia", { features });
    const shown = await tab.run(async (press) => {
      await press("Sound as I choose", "Treble, beat 3: 6", "Treble, beat 4: 4", "Alto, beat 4: 1");
      const parts = ["#note-13.selected", "#note-8 .unkept", "#note-12 .kept", "#note-25 .motion:not(.kept, .unkept)"];
      return parts.map((part) => document.querySelector(part)?.textContent);
    });
    assert.deepEqual(shown, ["14", "step", "4th", "leap"]);

    for (const voice of ["Treble", "Alto", "Tenor", "Bass"]) {
      const lines = linesIn(await picture(tab, await tab.run(place, `.staff[aria-label=${voice}]`, 4)));
      if (lines !== 5) say(`the ${voice} staff has ${lines} lines`);
    }

    for (const [selector, classes] of states) {
      for (const pair of await alikePairs(tab, selector, classes)) say(`${selector} looks alike when ${pair}`);
    }

    await tab.close();
  }

  assert.deepEqual(problems, []);
});
