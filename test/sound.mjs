#!/usr/bin/env node
// Records what the built page really plays, and checks its pitches, its loudness and its directions.
import assert from "node:assert/strict";
import { writeFileSync } from "node:fs";
import { findChromium, withPage } from "./support/browser.mjs";

const rate = 32000;

// Lesson No. 1 in A flat, from the treble down, as MIDI note numbers.
const morningHollow = [
  { voice: "Treble", degrees: "32343271", notes: [72, 70, 72, 73, 72, 70, 67, 68] },
  { voice: "Alto", degrees: "56111753", notes: [63, 65, 68, 68, 68, 67, 63, 60] },
  { voice: "Tenor", degrees: "34565221", notes: [60, 61, 63, 65, 63, 58, 58, 56] },
  { voice: "Bass", degrees: "12141551", notes: [44, 46, 44, 49, 44, 51, 51, 44] },
];
const beatStarts = [0, 0.42, 1.26, 1.68, 2.52, 2.94, 3.78, 4.2].map((start) => start + 0.1);

// This runs in the page. It gives the choir a context that renders to memory, and presses buttons.
async function record(labels, seconds, rate) {
  const context = new OfflineAudioContext(2, seconds * rate, rate);
  context.resume = async () => {};
  window.AudioContext = function () { return context; };

  const find = (label) => [...document.querySelectorAll("button")].find(
    (button) => (button.ariaLabel ?? button.textContent.trim()) === label,
  );
  const pause = () => new Promise((resolve) => setTimeout(resolve, 5));
  for (let tries = 0; tries < 4000 && !find("Hint"); tries++) await pause();
  for (const label of ["Sound as I choose", ...labels]) {
    // A given pitch has another label, and needs no press.
    find(label)?.click();
    await pause();
  }

  const sound = await context.startRendering();
  return [0, 1].map((channel) => [...sound.getChannelData(channel)]);
}

const loudness = (samples) => Math.sqrt(samples.reduce((sum, x) => sum + x * x, 0) / samples.length);
const peak = (samples) => samples.reduce((most, x) => Math.max(most, Math.abs(x)), 0);

// How strongly one pitch sounds, measured through a Hann window.
function strength(samples, note) {
  const turn = (2 * Math.PI * 440 * 2 ** ((note - 69) / 12)) / rate;
  let [real, imaginary] = [0, 0];
  samples.forEach((x, at) => {
    const windowed = x * Math.sin((Math.PI * at) / samples.length) ** 2;
    real += windowed * Math.cos(turn * at);
    imaginary += windowed * Math.sin(turn * at);
  });
  return (4 * Math.hypot(real, imaginary)) / samples.length;
}

async function checkSong(run) {
  const presses = morningHollow.flatMap(({ voice, degrees }) =>
    [...degrees].map((degree, beat) => `${voice}, beat ${beat + 1}: ${degree}`),
  );
  const ears = await run(record, [...presses, "Sing it"], 8, rate);
  for (const ear of ears) {
    assert(peak(ear) < 1, "the sound clips");
    assert(loudness(ear.slice(0, 5 * rate)) > 0.05, "the song is too quiet");
    assert(loudness(ear.slice(7.5 * rate)) < 0.001, "the sound goes on after the song");
  }

  beatStarts.forEach((start, beat) => {
    const parts = ears.map((ear) => ear.slice((start + 0.05) * rate, (start + 0.35) * rate));
    const heard = (note) => Math.hypot(...parts.map((part) => strength(part, note)));
    for (const { voice, notes } of morningHollow) {
      const note = notes[beat];
      const isInTune = heard(note) > Math.max(0.01, heard(note - 1), heard(note + 1));
      assert(isInTune, `the ${voice} isn't heard in tune on beat ${beat + 1}`);
    }
  });
}

async function checkSides(run) {
  const balance = async (labels) => {
    const [left, right] = await run(record, labels, 2, rate);
    return loudness(right) / loudness(left);
  };
  assert((await balance(["Hear beat 7"])) < 0.85, "the trebles aren't on the left");
  assert((await balance(["Bass, beat 3: 1", "Hear beat 3"])) > 1.15, "the basses aren't on the right");
}

const chromium = findChromium();
if (chromium) {
  await withPage(chromium, process.env.SITE, async (run) => {
    await checkSong(run);
    await checkSides(run);
  });
} else {
  writeFileSync(process.env.SKIP_FILE, "Chromium wasn't found.");
}
