test "in the key of A, each voice has its own octave" {
  expect hertz(:a, :bass, 1).to_fixed(1) == "110.0"
  expect hertz(:a, :bass, 7).to_fixed(1) == "103.8"
  expect hertz(:a, :tenor, 4).to_fixed(1) == "293.7"
  expect hertz(:a, :alto, 3).to_fixed(1) == "277.2"
  expect hertz(:a, :alto, 1).to_fixed(1) == "440.0"
  expect hertz(:a, :treble, 6).to_fixed(1) == "370.0"
  expect hertz(:a, :treble, 5).to_fixed(1) == "659.3"
}

// The MIDI number of the note that a key's title names, in the octave below middle C.
fn key_note(title: Str) -> Int {
  letter = "C.D.EF.G.A.B".find(title[0]) else panic("{title} isn't a note")
  48 + letter + if title.ends_with("♭") { -1 } else if title.ends_with("♯") { 1 } else { 0 }
}

test "every note of every key is within a cent of its pitch, when A is 440" {
  // Each voice's 1 to 7, in semitones above the key note.
  semitones = [
    (Voice.treble, [12, 14, 16, 17, 19, 9, 11]),
    (:alto, [12, 14, 4, 5, 7, 9, 11]),
    (:tenor, [0, 2, 4, 5, 7, 9, -1]),
    (:bass, [-12, -10, -8, -7, -5, -3, -13]),
  ]
  for key in Key.all {
    for (voice, offsets) in semitones {
      for degree in 1..=7 {
        sung = 69.0 + 12.0 * (hertz(key, voice, degree) / 440.0).log2()
        expect (sung - F64(key_note(key.title) + offsets[degree - 1])).abs() < 0.01
      }
    }
  }
}

test "what's higher on a staff sounds higher" (key: Key, voice: Voice, a: Degree, b: Degree) {
  expect (hertz(key, voice, a) < hertz(key, voice, b)) == (voice.rung(a) < voice.rung(b))
}

test "each line ends on a long note and a breath" {
  slots = whole_tune(:triple, [4, 2])
  expect slots.map(slot => slot.beat) == [0, 1, 2, 3, 4, 5]
  expect slots.map(slot => slot.length.ms()) == [420, 840, 420, 1400, 420, 1400]
  expect slots.map(slot => slot.breath.ms()) == [0, 0, 0, 280, 0, 280]
}

test "only the pitches on the page are sung" {
  pitches: List<Degree?> = [none, 5, none, 1, 2, none, none, none]
  sung = tones(:a, pitches, whole_tune(:common, [1, 1]))
  expect sung.map(tone => (tone.voice, tone.degree, tone.start))
    == [(:alto, 5, 0.0), (:bass, 1, 0.0), (:treble, 2, 1.68)]
}
