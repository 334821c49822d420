// Lesson No. 1, which is the tune that the page opens at.

// It's in A flat. `notes` are MIDI note numbers.
export const parts = [
  { voice: "Treble", degrees: "32343271", notes: [72, 70, 72, 73, 72, 70, 67, 68] },
  { voice: "Alto", degrees: "56111753", notes: [63, 65, 68, 68, 68, 67, 63, 60] },
  { voice: "Tenor", degrees: "34565221", notes: [60, 61, 63, 65, 63, 58, 58, 56] },
  { voice: "Bass", degrees: "12141551", notes: [44, 46, 44, 49, 44, 51, 51, 44] },
];

const given = ["Treble, beat 7", "Alto, beat 2", "Alto, beat 5", "Alto, beat 6", "Tenor, beat 1"];

// The buttons to press to win it.
export const wholeLesson = parts.flatMap(({ voice, degrees }) =>
  [...degrees].flatMap((degree, beat) => {
    const note = `${voice}, beat ${beat + 1}`;
    return given.includes(note) ? [] : [`${note}: ${degree}`];
  }),
);
