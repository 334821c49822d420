test "in the key of A, each voice has its own octave" {
  expect hertz(:a, :bass, 1).to_fixed(1) == "110.0"
  expect hertz(:a, :bass, 7).to_fixed(1) == "103.8"
  expect hertz(:a, :tenor, 4).to_fixed(1) == "293.7"
  expect hertz(:a, :alto, 3).to_fixed(1) == "277.2"
  expect hertz(:a, :alto, 1).to_fixed(1) == "440.0"
  expect hertz(:a, :treble, 6).to_fixed(1) == "370.0"
  expect hertz(:a, :treble, 5).to_fixed(1) == "659.3"
}

test "what's higher on a staff sounds higher" (key: Key, voice: Voice, a: Degree, b: Degree) {
  expect (hertz(key, voice, a) < hertz(key, voice, b)) == (voice.rung(a) < voice.rung(b))
}

test "each line ends on a long note and a breath" {
  slots = whole_tune(:triple, [4, 2])
  expect slots.map(slot => slot.beat) == [0, 1, 2, 3, 4, 5]
  expect slots.map(slot => slot.length.ms()) == [420, 840, 420, 1400, 420, 1400]
  expect slots.map(slot => slot.breath.ms()) == [0, 0, 0, 280, 0, 280]
}

test "only chosen pitches are sung" {
  chosen: List<Degree?> = [none, 5, none, 1, 2, none, none, none]
  sung = tones(:a, chosen, whole_tune(:common, [1, 1]))
  expect sung.map(tone => (tone.voice, tone.degree, tone.start))
    == [(:alto, 5, 0.0), (:bass, 1, 0.0), (:treble, 2, 1.68)]
}
