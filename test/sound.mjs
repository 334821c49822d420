#!/usr/bin/env node
// Records what the built page really plays, and checks its pitches, its loudness and its directions.
import assert from "node:assert/strict";
import { withBuiltPage } from "./support/browser.mjs";
import { parts, wholeLesson } from "./support/first_lesson.mjs";

const rate = 32000;

const beatStarts = [0, 0.42, 1.26, 1.68, 2.52, 2.94, 3.78, 4.2].map((start) => start + 0.1);

// This runs in the page. It gives the choir a context that renders to memory, and presses buttons.
async function record(press, labels, seconds, rate) {
  const context = new OfflineAudioContext(2, seconds * rate, rate);
  context.resume = async () => {};
  window.AudioContext = function () { return context; };

  await press("Sound as I choose", ...labels);
  const sound = await context.startRendering();
  return [0, 1].map((channel) => [...sound.getChannelData(channel)]);
}

const loudness = (samples) => Math.sqrt(samples.reduce((sum, x) => sum + x * x, 0) / samples.length);
const peak = (samples) => samples.reduce((most, x) => Math.max(most, Math.abs(x)), 0);

// How strongly one pitch sounds, measured through a Hann window.
function strength(samples, note) {
  const turn = (2 * Math.PI * 440 * 2 ** ((note - 69) / 12)) / rate;
  let [real, imaginary] = [0, 0];
  samples.forEach((x, at) => {
    const windowed = x * Math.sin((Math.PI * at) / samples.length) ** 2;
    real += windowed * Math.cos(turn * at);
    imaginary += windowed * Math.sin(turn * at);
  });
  return (4 * Math.hypot(real, imaginary)) / samples.length;
}

async function checkSong(run) {
  const ears = await run(record, [...wholeLesson, "Sing it"], 8, rate);
  for (const ear of ears) {
    assert(peak(ear) < 1, "the sound clips");
    assert(loudness(ear.slice(0, 5 * rate)) > 0.05, "the song is too quiet");
    assert(loudness(ear.slice(7.5 * rate)) < 0.001, "the sound goes on after the song");
  }

  beatStarts.forEach((start, beat) => {
    const slices = ears.map((ear) => ear.slice((start + 0.05) * rate, (start + 0.35) * rate));
    const heard = (note) => Math.hypot(...slices.map((slice) => strength(slice, note)));
    for (const { voice, notes } of parts) {
      const note = notes[beat];
      const isInTune = heard(note) > Math.max(0.01, heard(note - 1), heard(note + 1));
      assert(isInTune, `the ${voice} isn't heard in tune on beat ${beat + 1}`);
    }
  });
}

async function checkSides(run) {
  const balance = async (labels) => {
    const [left, right] = await run(record, labels, 2, rate);
    return loudness(right) / loudness(left);
  };
  assert((await balance(["Hear beat 7"])) < 0.85, "the trebles aren't on the left");
  assert((await balance(["Bass, beat 3: 1", "Hear beat 3"])) > 1.15, "the basses aren't on the right");
}

await withBuiltPage(async (run) => {
  await checkSong(run);
  await checkSides(run);
});
