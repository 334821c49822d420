// Trial pitches. Nothing here is given the song, so all that it says comes from the printed page.
import json { Json }
import ./reasons { admits }
import ./scale { Degree, other_reading, shape_of }
import ./sheet { Sheet }
import ./solver { Known, consult }
import ./voices { Note }

pub data Stroke { note: Note, degree: Degree }

pub Stroke is Json

// Whether each stroke is on a note that has no ink, and no other stroke.
pub spec fn lies_between(pencil: [Stroke], ink: [Degree?]) -> Bool {
  every at, stroke in pencil {
    stroke.note < ink.size
      and ink[stroke.note] is none
      and every earlier in 0..at { pencil[earlier].note != stroke.note }
  }
}

// Each note's pitch, whether it's in ink or in pencil.
pub fn overlay(ink: [Degree?], pencil: [Stroke]) -> Known {
  proved require lies_between(pencil, ink)
  claim result.size == ink.size
  claim every stroke in pencil { result[stroke.note] == stroke.degree }
  claim every note in 0..ink.size {
    result[note] == ink[note] or pencil.any(stroke => stroke.note == note)
  }

  var pitches: Known = ink
  for stroke in pencil { pitches[stroke.note] = stroke.degree }
  pitches
}

pub spec fn is_on_sheet(pencil: [Stroke], sheet: Sheet, ink: [Degree?]) -> Bool {
  ink.size == sheet.shapes.size
    and lies_between(pencil, ink)
    and pencil.all(stroke => shape_of(stroke.degree) == sheet.shapes[stroke.note])
}

// Whether some one clue rules out a stroke's other reading, given what's known.
spec fn follows(stroke: Stroke, sheet: Sheet, known: [Degree?]) -> Bool {
  any clue in sheet.clues {
    clue.touches(stroke.note)
      and not admits(clue, stroke.note, other_reading(stroke.degree), sheet, known)
  }
}

// The strokes that don't follow from the ink and the pencil before them.
pub fn suppositions(sheet: Sheet, ink: [Degree?], pencil: [Stroke]) -> List<Stroke> {
  proved require is_on_sheet(pencil, sheet, ink)
  claim every at, stroke in pencil {
    result.has(stroke) == not follows(stroke, sheet, overlay(ink, pencil[..at]))
  }

  var known: Known = ink
  var supposed = List<Stroke>()
  for stroke in pencil {
    known[stroke.note] = other_reading(stroke.degree)
    is_ruled_out =
      sheet.clues.any(clue => clue.touches(stroke.note) and consult(sheet, known, clue) is :broken)
    if not is_ruled_out { supposed.push(stroke) }
    known[stroke.note] = stroke.degree
  }

  supposed
}

// What it shows when the pencil breaks a clue.
pub type Finding = wrong_ink | disproved(Stroke) | undecided(supposed: Size)

// Whether some clue has a pitch at both of its notes, and doesn't allow them.
pub fn breaks_a_clue(sheet: Sheet, pitches: [Degree?]) -> Bool {
  proved require pitches.size == sheet.shapes.size

  sheet.clues.any(clue => clue.is_kept_by(pitches) == false)
}

pub fn weigh(sheet: Sheet, ink: [Degree?], pencil: [Stroke]) -> Finding? {
  proved require is_on_sheet(pencil, sheet, ink)
  spec guesses = suppositions(sheet, ink, pencil)
  claim (result is none)
    == (breaks_a_clue(sheet, ink) or not breaks_a_clue(sheet, overlay(ink, pencil)))
  claim match result {
    none => true
    some(:wrong_ink) => guesses.is_empty()
    some(:disproved(stroke)) => guesses == [stroke]
    some(:undecided(count)) => count == guesses.size > 1
  }

  if breaks_a_clue(sheet, ink) or not breaks_a_clue(sheet, overlay(ink, pencil)) { return none }
  supposed = suppositions(sheet, ink, pencil)
  match supposed {
    [] => :wrong_ink
    [stroke] => :disproved(stroke)
    else => :undecided(supposed.size)
  }
}
