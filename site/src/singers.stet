// One side of the choir, made from Web Audio's oscillators and filters. Each singer's throat is a
// sawtooth wave, and their mouth is a chain of resonances that moves from one syllable to the next.
import browser
import ./performance { Tone }
import ./scale { Shape, shape_of }
import ./voices { Voice }

// A consonant takes this many seconds, and comes before the beat so that its vowel lands on it.
pub const consonant_time = 0.08

// No two singers are quite in tune or in time with each other, which is what makes them a crowd.
// The leader is louder than the others together, so that they can't cancel the note out.
table Singer | cents: F64 | vibrato_hertz: F64 | lag: F64 | loudness: F64 {
  leader     | 0.0        | 5.3                | 0.0      | 0.6
  flat       | -7.0       | 4.7                | 0.015    | 0.22
  sharp      | 8.0        | 5.9                | 0.03     | 0.22
}

// The mouth's two lowest resonances, in hertz, which are what tell one sound from another.
table Mouth | first: F64 | second: F64 {
  ah        | 730.0      | 1150.0
  oh        | 500.0      | 860.0
  ee        | 320.0      | 2150.0
  l         | 340.0      | 1250.0
  m         | 250.0      | 950.0
}

// `hum` is how much of the voice comes through the consonant, and `hiss` how much breath.
data Syllable { onset: Mouth, vowel: Mouth, hum: F64 = 0.0, hiss: F64 = 0.0, hiss_hertz: F64 = 0.0 }

table syllable_of(shape: Shape) -> Syllable {
  :triangle  => Syllable { onset: :oh, vowel: :ah, hiss: 0.1, hiss_hertz: 2500.0 }
  :oval      => Syllable { onset: :l, vowel: :oh, hiss: 0.3, hiss_hertz: 6500.0 }
  :rectangle => Syllable { onset: :l, vowel: :ah, hum: 0.5 }
  :diamond   => Syllable { onset: :m, vowel: :ee, hum: 0.4 }
}

// Higher voices have smaller mouths. The tenors have the melody, so they sing out.
table build_of(voice: Voice) -> (F64, F64) {
  :treble => (1.14, 0.6)
  :alto   => (1.1, 0.65)
  :tenor  => (1.0, 1.0)
  :bass   => (0.94, 1.0)
}

// `output` carries the sound, which goes on until each of `sources` has been stopped.
pub data Section { output: GainNode, sources: List<AudioScheduledSourceNode> }

// Schedules the tones of one voice, counting their times from `zero` on the context's clock.
pub fn start_section(
  context: AudioContext,
  noise: AudioBuffer,
  voice: Voice,
  tones: [Tone],
  zero: F64,
) -> Section {
  (mouth_scale, loudness) = build_of(voice)
  output = GainNode(context, gain: loudness)
  throats = GainNode(context, gain: 0)
  shape_vowels(context, throats, tones, mouth_scale, zero).connect(output)
  for tone in tones { swell(throats.gain, tone, zero) }

  var sources = List<AudioScheduledSourceNode>()
  for singer in Singer.all {
    sources.append(start_singer(context, singer, tones, throats, zero))
  }

  sources.push(start_breath(context, noise, tones, output, zero))
  Section { output, sources }
}

fn start_singer(
  context: AudioContext,
  singer: Singer,
  tones: [Tone],
  into: GainNode,
  zero: F64,
) -> List<AudioScheduledSourceNode> {
  throat = OscillatorNode(context, type: :sawtooth, frequency: tones[0].hertz, detune: singer.cents)
  for tone in tones {
    throat.frequency.set_target_at_time(tone.hertz, zero + tone.start - 0.05 + singer.lag, 0.018)
  }

  vibrato = OscillatorNode(context, frequency: singer.vibrato_hertz + tones[0].hertz / 1000.0)
  vibrato.connect(GainNode(context, gain: 11)).connect(throat.detune)
  throat.connect(GainNode(context, gain: singer.loudness)).connect(into)
  throat.start()
  vibrato.start()
  [throat, vibrato]
}

fn swell(gain: AudioParam, tone: Tone, zero: F64) {
  beat = zero + tone.start
  gain.set_target_at_time(syllable_of(shape_of(tone.degree)).hum, beat - consonant_time, 0.015)
  gain.set_target_at_time(1.0, beat, 0.025)
  gain.set_target_at_time(0.8, beat + 0.12, 0.3)
  gain.set_target_at_time(0.0, beat + tone.length - consonant_time - 0.02, 0.05)
}

// Passes the sound through four resonances, and returns the last. The upper two stay still, and
// give the voice its ring.
fn shape_vowels(
  context: AudioContext,
  input: GainNode,
  tones: [Tone],
  scale: F64,
  zero: F64,
) -> AudioNode {
  first = BiquadFilterNode(context, type: :lowpass, frequency: 500, q: 9)
  second = BiquadFilterNode(context, type: :lowpass, frequency: 1100, q: 14)
  for tone in tones {
    syllable = syllable_of(shape_of(tone.degree))
    for (mouth, lead) in [(syllable.onset, consonant_time), (syllable.vowel, 0.0)] {
      at = zero + tone.start - lead

      // A singer opens wider for a high note, which would otherwise be muffled.
      first.frequency.set_target_at_time(max(mouth.first * scale, tone.hertz * 1.25), at, 0.025)
      second.frequency.set_target_at_time(mouth.second * scale, at, 0.025)
    }
  }

  third = BiquadFilterNode(context, type: :lowpass, frequency: 2650.0 * scale, q: 16)
  fourth = BiquadFilterNode(context, type: :lowpass, frequency: 3500.0 * scale, q: 14)
  input.connect(first).connect(second).connect(third).connect(fourth)
}

// The f of fa and the s of sol are puffs of filtered noise.
fn start_breath(
  context: AudioContext,
  noise: AudioBuffer,
  tones: [Tone],
  into: GainNode,
  zero: F64,
) -> AudioScheduledSourceNode {
  breath = AudioBufferSourceNode(context, buffer: noise, loop_value: true)
  teeth = BiquadFilterNode(context, type: :bandpass, q: 1.5)
  puffs = GainNode(context, gain: 0)
  for tone in tones {
    syllable = syllable_of(shape_of(tone.degree))
    if syllable.hiss == 0.0 { continue }
    teeth.frequency.set_value_at_time(syllable.hiss_hertz, zero + tone.start - consonant_time)
    puffs.gain.set_target_at_time(syllable.hiss, zero + tone.start - consonant_time, 0.02)
    puffs.gain.set_target_at_time(0.0, zero + tone.start - 0.01, 0.012)
  }

  breath.connect(teeth).connect(puffs).connect(into)

  // Each section begins at its own place in the noise, so that they don't all breathe as one.
  breath.start(0, tones[0].hertz / 1000.0)
  breath
}
