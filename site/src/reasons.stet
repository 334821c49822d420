// What it takes for a reason to hold up, for a doubtful player who checks one clue at a time.
import ./clues { Clue }
import ./scale { Degree, shape_of }
import ./sheet { Sheet }
import ./solver { Step }
import ./voices { Note }

// A note that's known is just that, and an open one could be either reading of its shape.
pub spec fn could_be(note: Note, degree: Degree, sheet: Sheet, known: [Degree?]) -> Bool {
  note < known.size == sheet.shapes.size
    and if known[note] is none {
      shape_of(degree) == sheet.shapes[note]
    } else {
      known[note] == degree
    }
}

// Whether a clue leaves room for one of its notes to be this degree.
pub spec fn admits(clue: Clue, note: Note, degree: Degree, sheet: Sheet, known: [Degree?]) -> Bool {
  could_be(note, degree, sheet, known) and any other: Degree {
    if note == clue.first {
      could_be(clue.second, other, sheet, known) and clue.allows(degree, other)
    } else {
      could_be(clue.first, other, sheet, known) and clue.allows(other, degree)
    }
  }
}

// Whether a step's clue is on the sheet, and leaves its open note that one pitch and no other.
pub spec fn is_forced(step: Step, sheet: Sheet, known: [Degree?]) -> Bool {
  sheet.clues.has(step.clue)
    and step.clue.touches(step.note)
    and step.note < known.size
    and known[step.note] is none
    and every degree: Degree {
      admits(step.clue, step.note, degree, sheet, known) == (degree == step.degree)
    }
}

// Whether a clue is on the sheet, and can't be kept however the open notes are read.
pub spec fn is_hopeless(clue: Clue, sheet: Sheet, known: [Degree?]) -> Bool {
  sheet.clues.has(clue)
    and every degree: Degree { not admits(clue, clue.first, degree, sheet, known) }
}

// What's known once these steps have been written in.
pub spec fn after(known: [Degree?], steps: [Step]) -> [Degree?] {
  claim result.size == known.size

  last = steps.last() else return known
  before = after(known, steps[..steps.size - 1])
  if last.note < before.size { before.with_item_at(last.note, some(last.degree)) } else { before }
}

// Whether each step is forced by what was known, and by the steps before it.
pub spec fn is_chain(steps: [Step], sheet: Sheet, known: [Degree?]) -> Bool {
  every at in 0..steps.size { is_forced(steps[at], sheet, after(known, steps[..at])) }
}

// Whether a story can be followed to its end: each step is forced, and then `broken` can't be kept.
pub spec fn leads_to(broken: Clue, steps: [Step], sheet: Sheet, known: [Degree?]) -> Bool {
  first = steps.first() else return is_hopeless(broken, sheet, known)
  is_forced(first, sheet, known)
    and leads_to(broken, steps[1..], sheet, known.with_item_at(first.note, some(first.degree)))
}

// A story doesn't depend on a note that none of its clues touches.
pub proof fn needs_no_other_note(
  broken: Clue,
  steps: [Step],
  sheet: Sheet,
  known: [Degree?],
  aside: Step,
) {
  require aside.note < known.size
  require not broken.touches(aside.note) and steps.all(step => not step.clue.touches(aside.note))
  require leads_to(broken, steps, sheet, known.with_item_at(aside.note, some(aside.degree)))
  claim leads_to(broken, steps, sheet, known)

  first = steps.first() else return
  next = known.with_item_at(first.note, some(first.degree))
  needs_no_other_note(broken, steps[1..], sheet, next, aside)
}
