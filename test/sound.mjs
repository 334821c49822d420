#!/usr/bin/env node
// Records what the built page really plays, and checks its pitches, its loudness and its directions.
import assert from "node:assert/strict";
import { withBuiltPage } from "./support/browser.mjs";
import { parts, wholeLesson } from "./support/first_lesson.mjs";

const rate = 32000;

const beatStarts = [0, 0.42, 1.26, 1.68, 2.52, 2.94, 3.78, 4.2].map((start) => start + 0.1);

// This runs in the page. It gives the choir a context that renders to memory, presses buttons, and
// then walks about the square by the arrow keys.
async function record({ pause, press }, rate, { labels, seconds, keys = [], isFacingRight = false, isDry = false }) {
  const context = new OfflineAudioContext(2, seconds * rate, rate);
  context.resume = async () => {};
  window.AudioContext = function () { return context; };
  if (isDry) window.ConvolverNode = function () { return new GainNode(context, { gain: 0 }); };
  if (isFacingRight) context.listener.setOrientation(1, 0, 0, 0, 1, 0);

  await press(...labels);
  for (const key of keys) {
    document.querySelector(".square").dispatchEvent(new KeyboardEvent("keydown", { key, bubbles: true }));
    await pause(5);
  }

  const sound = await context.startRendering();
  return [0, 1].map((channel) => [...sound.getChannelData(channel)]);
}

const loudness = (samples) => Math.sqrt(samples.reduce((sum, x) => sum + x * x, 0) / samples.length);
const peak = (samples) => samples.reduce((most, x) => Math.max(most, Math.abs(x)), 0);

// How strongly one pitch sounds, measured through a Hann window.
function strength(samples, note) {
  const turn = (2 * Math.PI * 440 * 2 ** ((note - 69) / 12)) / rate;
  let [real, imaginary] = [0, 0];
  samples.forEach((x, at) => {
    const windowed = x * Math.sin((Math.PI * at) / samples.length) ** 2;
    real += windowed * Math.cos(turn * at);
    imaginary += windowed * Math.sin(turn * at);
  });
  return (4 * Math.hypot(real, imaginary)) / samples.length;
}

// How strongly a pitch reaches both ears, on a beat that starts at this second.
const heardAt = (ears, start, note) =>
  Math.hypot(...ears.map((ear) => strength(ear.slice((start + 0.05) * rate, (start + 0.35) * rate), note)));

async function checkSong(listen) {
  const ears = await listen({ labels: [...wholeLesson, "Sing it"], seconds: 8 });
  for (const ear of ears) {
    assert(peak(ear) < 1, "the sound clips");
    assert(loudness(ear.slice(0, 5 * rate)) > 0.05, "the song is too quiet");
    assert(loudness(ear.slice(7.5 * rate)) < 0.001, "the sound goes on after the song");
  }

  beatStarts.forEach((start, beat) => {
    const heard = (note) => heardAt(ears, start, note);
    for (const { voice, notes } of parts) {
      const note = notes[beat];
      const isInTune = heard(note) > Math.max(0.01, heard(note - 1), heard(note + 1));
      assert(isInTune, `the ${voice} isn't heard in tune on beat ${beat + 1}`);
    }
  });
}

// Each of these beats has just one pitch, so one voice sings alone.
const solos = {
  Treble: ["Hear beat 7"],
  Alto: ["Hear beat 2"],
  Tenor: ["Hear beat 1"],
  Bass: ["Bass, beat 3: 1", "Hear beat 3"],
};

async function checkBalance(listen) {
  const balance = async (labels) => {
    const [left, right] = await listen({ labels, seconds: 2 });
    return loudness(right) / loudness(left);
  };
  assert((await balance(solos.Treble)) < 0.85, "the trebles aren't on the left");
  assert((await balance(solos.Bass)) > 1.15, "the basses aren't on the right");
}

// A sound from ahead reaches both ears equally, and so does one from behind. So this listens again
// with its head turned to the right. It takes away the echo, which favors each ear at some pitches,
// and gives the sides time to glide into their places.
async function checkSides(listen) {
  async function louderEar(labels, isFacingRight) {
    const ears = await listen({ labels, seconds: 1, isFacingRight, isDry: true });
    const [left, right] = ears.map((ear) => loudness(ear.slice(0.5 * rate)));
    if (Math.abs(right - left) < 0.02 * left) return "neither";
    return left > 1.25 * right ? "left" : right > 1.25 * left ? "right" : "unclear";
  }

  const heard = {};
  for (const [voice, labels] of Object.entries(solos)) {
    heard[voice] = [await louderEar(labels, false), await louderEar(labels, true)];
  }

  assert.deepEqual(heard, {
    Treble: ["left", "neither"],
    Alto: ["neither", "right"],
    Tenor: ["neither", "left"],
    Bass: ["right", "neither"],
  });
}

// `beat` is one on which the side's note is no other voice's note or overtone.
const walks = [
  { voice: "Treble", key: "ArrowLeft", beat: 6 },
  { voice: "Alto", key: "ArrowDown", beat: 5 },
  { voice: "Tenor", key: "ArrowUp", beat: 3 },
  { voice: "Bass", key: "ArrowRight", beat: 1 },
];

// In the square, the sides take this many seconds to find their pitches before the song begins.
const tuningTime = 3.85;

async function checkWalking(listen) {
  async function levelsAfter(keys) {
    const labels = [...wholeLesson, "Hear it in the square"];
    const ears = await listen({ labels, seconds: 9, keys });
    assert(ears.every((ear) => peak(ear) < 1), "the sound clips in the square");
    return walks.map(({ beat }, row) => heardAt(ears, tuningTime + beatStarts[beat], parts[row].notes[beat]));
  }

  const inMiddle = await levelsAfter([]);
  for (const [row, { voice, key }] of walks.entries()) {
    const gains = (await levelsAfter(Array(4).fill(key))).map((level, at) => level / inMiddle[at]);
    const others = gains.filter((_, at) => at !== row);
    assert(gains[row] > 1.5, `walking up to the ${voice}s doesn't make them louder`);
    assert(gains[row] > 2 * Math.max(...others), `walking up to the ${voice}s doesn't bring them out`);
  }
}

async function checkStopping(listen) {
  const ears = await listen({ labels: [...wholeLesson, "Sing it", "Stop"], seconds: 4 });
  assert(ears.every((ear) => loudness(ear.slice(2 * rate)) < 0.001), "the sound goes on after Stop");
}

await withBuiltPage(async ({ visit }) => {
  const listen = (take) => visit({}, record, rate, take);
  await checkSong(listen);
  await checkStopping(listen);
  await checkBalance(listen);
  await checkSides(listen);
  await checkWalking(listen);
});
