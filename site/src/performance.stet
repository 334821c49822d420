// Works out what each voice sings, and when. It's given the pitches on the page, in ink or in
// pencil, and not the song, so listening can't give an answer away.
import ./scale { Degree, notes_in_scale }
import ./tune { Key, Time }
import ./voices { Voice, note_at }

// `start` and `length` are in seconds, from when the singing begins.
pub data Tone { voice: Voice, degree: Degree, hertz: F64, start: F64, length: F64 }

// One beat of a performance. `breath` is the silence that follows it.
pub data Slot {
  beat: Size,
  length: Duration,
  breath: Duration = 0s,
  voices: List<Voice> = Voice.all,
}

const semitones_above_key: List<Int> = [0, 2, 4, 5, 7, 9, 11]

pub fn hertz(key: Key, voice: Voice, degree: Degree) -> F64 {
  octaves = voice.height(degree).floor_div(notes_in_scale)
  key.hertz * 2.0.pow(F64(12 * octaves + semitones_above_key[degree - 1]) / 12.0)
}

// The whole tune, with a breath after each line.
pub fn whole_tune(time: Time, lines: [Size]) -> List<Slot> {
  var slots = List<Slot>()
  for beats in lines {
    for place in 0..beats - 1 {
      slots.push(Slot { beat: slots.size, length: beat_length(time, place) })
    }

    slots.push(Slot { beat: slots.size, length: 1400ms, breath: 280ms })
  }

  slots
}

// `place` counts from the start of the line.
fn beat_length(time: Time, place: Int) -> Duration {
  match time {
    :common => if place == 0 { 1120ms } else { 560ms }
    :triple => if place % 2 == 0 { 420ms } else { 840ms }
  }
}

// At a singing, the sides take their first pitches one by one. A short tune then goes round twice.
pub fn full_singing(time: Time, lines: [Size]) -> List<Slot> {
  entries: List<Voice> = [:tenor, :bass, :treble, :alto]
  var slots = List<Slot>()
  for count in 1..entries.size {
    slots.push(Slot { beat: 0, length: 650ms, voices: entries[..count] })
  }

  slots.push(Slot { beat: 0, length: 1300ms, breath: 600ms })
  verses = if lines.size <= 2 { 2 } else { 1 }
  for _ in 0..verses { slots.append(whole_tune(time, lines)) }
  slots
}

pub fn one_chord(beat: Size) -> List<Slot> { [Slot { beat, length: 1100ms }] }

// A voice rests wherever its note has neither ink nor pencil.
pub fn tones(key: Key, pitches: [Degree?], slots: [Slot]) -> List<Tone> {
  // Nothing is sung but a pitch that was handed in for that voice.
  claim every tone in result {
    any slot in slots {
      pitches.get(note_at(slot.beat, tone.voice)) == some(some(tone.degree))
    }
  }

  var all = List<Tone>(), elapsed = 0s
  for slot in slots {
    for voice in slot.voices {
      degree = pitches[note_at(slot.beat, voice)] else continue
      all.push(Tone {
        voice,
        degree,
        hertz: hertz(key, voice, degree),
        start: seconds(elapsed),
        length: seconds(slot.length),
      })
    }

    elapsed += slot.length + slot.breath
  }

  all
}

fn seconds(time: Duration) -> F64 { F64(time.ms()) / 1000.0 }
