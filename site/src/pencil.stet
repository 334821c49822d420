// Trial pitches. Nothing here is given the song, so all that it says comes from the printed page.
import json { Json }
import ./reasons { admits, could_be }
import ./scale { Degree, other_reading, shape_of }
import ./sheet { Sheet }
import ./solver { Known, agrees, consult, survives }
import ./standstill { extends }
import ./voices { Note }

pub data Stroke { note: Note, degree: Degree }

pub Stroke is Json

// Whether each stroke is on a note that has no ink, and no other stroke.
pub spec fn lies_between(pencil: [Stroke], ink: [Degree?]) -> Bool {
  every at, stroke in pencil {
    stroke.note < ink.size
      and ink[stroke.note] is none
      and every earlier in 0..at { pencil[earlier].note != stroke.note }
  }
}

// Each note's pitch, whether it's in ink or in pencil.
pub fn overlay(ink: [Degree?], pencil: [Stroke]) -> Known {
  proved require lies_between(pencil, ink)
  claim result.size == ink.size
  claim every stroke in pencil { result[stroke.note] == stroke.degree }
  claim every note in 0..ink.size {
    result[note] == ink[note] or pencil.any(stroke => stroke.note == note)
  }

  var pitches: Known = ink
  for stroke in pencil { pitches[stroke.note] = stroke.degree }
  pitches
}

pub spec fn is_on_sheet(pencil: [Stroke], sheet: Sheet, ink: [Degree?]) -> Bool {
  ink.size == sheet.shapes.size
    and lies_between(pencil, ink)
    and pencil.all(stroke => shape_of(stroke.degree) == sheet.shapes[stroke.note])
}

// Whether some one clue rules out a stroke's other reading, given what's known.
spec fn follows(stroke: Stroke, sheet: Sheet, known: [Degree?]) -> Bool {
  any clue in sheet.clues {
    clue.touches(stroke.note)
      and not admits(clue, stroke.note, other_reading(stroke.degree), sheet, known)
  }
}

// The same question as `follows`, put to the solver.
fn is_settled(stroke: Stroke, sheet: Sheet, known: [Degree?]) -> Bool {
  proved require stroke.note < known.size == sheet.shapes.size
  proved require known[stroke.note] is none and shape_of(stroke.degree) == sheet.shapes[stroke.note]
  claim result == follows(stroke, sheet, known)

  // A stroke that follows from right pitches is right, since its other reading can't be.
  claim every song: List<Degree> {
    if result and survives(song, sheet, known) { song[stroke.note] == stroke.degree }
  }

  var otherwise: Known = known
  otherwise[stroke.note] = other_reading(stroke.degree)
  sheet.clues.any(clue => clue.touches(stroke.note) and consult(sheet, otherwise, clue) is :broken)
}

// The strokes that don't follow from the ink and the pencil before them.
pub fn suppositions(sheet: Sheet, ink: [Degree?], pencil: [Stroke]) -> List<Stroke> {
  proved require is_on_sheet(pencil, sheet, ink)
  claim every at, stroke in pencil {
    result.has(stroke) == not follows(stroke, sheet, overlay(ink, pencil[..at]))
  }

  claim lies_between(result, ink) and result.all(stroke => pencil.has(stroke))

  // The last of them is the last that was written.
  claim result.last() == pencil.last_where(stroke => result.has(stroke))

  // If the ink and all that's supposed are right, then so is the rest of the pencil.
  claim every song: List<Degree> {
    if survives(song, sheet, ink) and result.all(stroke => song[stroke.note] == stroke.degree) {
      agrees(overlay(ink, pencil), song)
    }
  }

  var known: Known = ink
  var supposed = List<Stroke>()
  for at, stroke in pencil {
    invariant known == overlay(ink, pencil[..at])
    invariant lies_between(supposed, ink) and supposed.all(guess => pencil[..at].has(guess))
    invariant every done in 0..at {
      supposed.has(pencil[done]) == not follows(pencil[done], sheet, overlay(ink, pencil[..done]))
    }

    if not is_settled(stroke, sheet, known) { supposed.push(stroke) }
    known[stroke.note] = stroke.degree
  }

  supposed
}

// Whether `known` has each stroke that follows from it.
spec fn is_followed_through(pencil: [Stroke], sheet: Sheet, known: [Degree?]) -> Bool {
  every stroke in pencil {
    known[stroke.note] is not none or not follows(stroke, sheet, known)
  }
}

// Knowing more never stops a stroke from following.
proof fn still_follows(stroke: Stroke, sheet: Sheet, less: [Degree?], more: [Degree?]) {
  claim if follows(stroke, sheet, less)
      and less.size == sheet.shapes.size
      and extends(more, less)
      and (every note, pitch in more {
        pitch is none or could_be(note, pitch else 1, sheet, less)
      }) {
    follows(stroke, sheet, more)
  }
}

// The ink, one guess, and the pencil that follows from those in any order. No other guess is taken
// on trust.
fn consequences(guess: Stroke, sheet: Sheet, ink: [Degree?], pencil: [Stroke]) -> Known {
  proved require is_on_sheet(pencil, sheet, ink) and pencil.has(guess)
  spec start = ink.with_item_at(guess.note, some(guess.degree))
  claim extends(result, start) and extends(overlay(ink, pencil), result)
  claim is_followed_through(pencil, sheet, result)
  claim terminates

  // It has no more of the pencil than it must.
  claim every other: List<Degree?> {
    if extends(other, start)
        and extends(overlay(ink, pencil), other)
        and is_followed_through(pencil, sheet, other) {
      extends(other, result)
    }
  }

  claim every song: List<Degree> {
    if survives(song, sheet, ink) and song[guess.note] == guess.degree { agrees(result, song) }
  }

  var known: Known = ink
  known[guess.note] = guess.degree
  loop {
    decreases known.count(pitch => pitch is none)
    invariant extends(known, start) and extends(overlay(ink, pencil), known)

    next = pencil.first_where(
      stroke => known[stroke.note] is none and is_settled(stroke, sheet, known)
    ) else return known
    prove every other: List<Degree?> {
      if extends(other, known) and extends(overlay(ink, pencil), other) {
        follows(next, sheet, other)
      }
    } by {
      still_follows(next, sheet, known, other)
    }

    known[next.note] = next.degree
  }
}

// Whether a guess, or any pencil that was written after it, is on a broken clue.
fn is_trial_red(guess: Stroke, sheet: Sheet, ink: [Degree?], pencil: [Stroke]) -> Bool {
  proved require is_on_sheet(pencil, sheet, ink) and pencil.has(guess)
  claim result == any at, stroke in pencil {
    pencil[..at + 1].has(guess) and any clue in sheet.clues {
      clue.touches(stroke.note) and clue.is_kept_by(overlay(ink, pencil)) == false
    }
  }

  start = pencil.find(guess) else panic("a guess is in pencil")
  pitches = overlay(ink, pencil)
  broken = sheet.clues.filter(clue => clue.is_kept_by(pitches) == false)
  pencil[start..].any(stroke => broken.any(clue => clue.touches(stroke.note)))
}

// What it shows when the pencil breaks a clue.
pub type Finding = wrong_ink | disproved(Stroke) | undecided(supposed: Size)

// Whether some clue has a pitch at both of its notes, and doesn't allow them.
fn breaks_a_clue(sheet: Sheet, pitches: [Degree?]) -> Bool {
  proved require pitches.size == sheet.shapes.size
  claim result == any clue in sheet.clues {
    pitches[clue.first] is some(first)
      and pitches[clue.second] is some(second)
      and not clue.allows(first, second)
  }

  sheet.clues.any(clue => clue.is_kept_by(pitches) == false)
}

pub fn weigh(sheet: Sheet, ink: [Degree?], pencil: [Stroke]) -> Finding? {
  proved require is_on_sheet(pencil, sheet, ink)
  spec guesses = suppositions(sheet, ink, pencil)
  claim (result is none)
    == (breaks_a_clue(sheet, ink) or not breaks_a_clue(sheet, overlay(ink, pencil)))
  spec is_last_disproved = guesses.last() is some(last)
    and (guesses.size == 1
      or (is_trial_red(last, sheet, ink, pencil)
        and breaks_a_clue(sheet, consequences(last, sheet, ink, pencil))))
  claim match result {
    none => true
    some(:wrong_ink) => guesses.is_empty()
    some(:disproved(stroke)) => is_last_disproved and guesses.last() == stroke
    some(:undecided(count)) => not is_last_disproved and count == guesses.size > 1
  }

  // It's true of any song that the sheet and the ink could mean.
  claim every song: List<Degree> {
    if survives(song, sheet, ink) {
      result is not some(:wrong_ink)
        and if result is some(:disproved(stroke)) { song[stroke.note] != stroke.degree }
    }
  }

  if breaks_a_clue(sheet, ink) or not breaks_a_clue(sheet, overlay(ink, pencil)) { return none }
  supposed = suppositions(sheet, ink, pencil)
  latest = supposed.last() else return :wrong_ink
  if supposed.size == 1 { return :disproved(latest) }

  // Red alone isn't enough, since an earlier guess may be the one that's wrong.
  is_disproved = is_trial_red(latest, sheet, ink, pencil)
    and breaks_a_clue(sheet, consequences(latest, sheet, ink, pencil))
  if is_disproved { :disproved(latest) } else { :undecided(supposed.size) }
}
