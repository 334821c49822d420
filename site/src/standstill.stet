// What it would mean for a player to be stuck. The solver gets no farther than any such point, so a
// puzzle that it finishes has none, whatever order the player works in.
import ./clues { Clue }
import ./reasons { admits, could_be }
import ./scale { Degree, shape_of }
import ./sheet { Sheet }

// Whether each pitch that's known matches its shape, and each diamond is known.
pub spec fn is_well_shaped(known: [Degree?], sheet: Sheet) -> Bool {
  known.size == sheet.shapes.size and every note, shape in sheet.shapes {
    match known[note] {
      some(degree) => shape_of(degree) == shape
      none => shape != :diamond
    }
  }
}

// Whether `more` has every pitch that `less` has.
pub spec fn extends(more: [Degree?], less: [Degree?]) -> Bool {
  more.size == less.size
    and every note in 0..less.size { less[note] is none or more[note] == less[note] }
}

// Whether a clue rules out nothing that either of its notes could still be.
pub spec fn is_silent(clue: Clue, sheet: Sheet, known: [Degree?]) -> Bool {
  every degree: Degree {
    admits(clue, clue.first, degree, sheet, known) == could_be(clue.first, degree, sheet, known)
      and admits(clue, clue.second, degree, sheet, known)
        == could_be(clue.second, degree, sheet, known)
  }
}

// Whether no one clue has anything more to say.
pub spec fn is_at_rest(known: [Degree?], sheet: Sheet) -> Bool {
  is_well_shaped(known, sheet) and every clue in sheet.clues { is_silent(clue, sheet, known) }
}

// Whether supposing this pitch could come to rest with nothing broken.
pub spec fn is_tenable(note: Size, degree: Degree, sheet: Sheet, known: [Degree?]) -> Bool {
  note < known.size and any trial: List<Degree?> {
    is_at_rest(trial, sheet) and extends(trial, known) and trial[note] == degree
  }
}

// Whether both of a note's readings are tenable.
pub spec fn is_undecided(note: Size, sheet: Sheet, known: [Degree?]) -> Bool {
  shape = sheet.shapes.get(note) else return false
  is_tenable(note, shape.low(), sheet, known) and is_tenable(note, shape.high(), sheet, known)
}

// Whether there's nothing more to be worked out, even by supposing if that's allowed.
pub spec fn is_standstill(known: [Degree?], sheet: Sheet, may_suppose: Bool) -> Bool {
  is_at_rest(known, sheet)
    and if may_suppose {
      every note in 0..known.size { known[note] is not none or is_undecided(note, sheet, known) }
    }
}
