// Trial pitches. Nothing here is given the song, so all that it says comes from the printed page.
import json { Json }
import ./scale { Degree }
import ./solver { Known }
import ./voices { Note }

pub data Stroke { note: Note, degree: Degree }

pub Stroke is Json

// Whether each stroke is on a note that has no ink, and no other stroke.
pub spec fn lies_between(pencil: [Stroke], ink: [Degree?]) -> Bool {
  every at, stroke in pencil {
    stroke.note < ink.size
      and ink[stroke.note] is none
      and every earlier in 0..at { pencil[earlier].note != stroke.note }
  }
}

// Each note's pitch, whether it's in ink or in pencil.
pub fn overlay(ink: [Degree?], pencil: [Stroke]) -> Known {
  proved require lies_between(pencil, ink)
  claim result.size == ink.size
  claim every stroke in pencil { result[stroke.note] == stroke.degree }
  claim every note in 0..ink.size {
    result[note] == ink[note] or pencil.any(stroke => stroke.note == note)
  }

  var pitches: Known = ink
  for stroke in pencil { pitches[stroke.note] = stroke.degree }
  pitches
}
