// A puzzle, with the ink and the pencil that are on it.
import ./clues { Clue }
import ./pencil { Finding, Stroke, lies_between, overlay, suppositions, weigh }
import ./puzzle { Puzzle }
import ./scale { Degree, other_reading, shape_of }
import ./sheet { Sheet }
import ./solver { Known, agrees }
import ./voices { Note }

// The ink includes the pitches that are given. The pencil is in the order that it was written.
pub type Game {
  pub readonly puzzle: Puzzle,
  pub readonly ink: Known,
  pub readonly pencil: List<Stroke> = [],
}
  claim @ink.size == @puzzle.song.size
  // Every pitch matches its shape.
  claim every note, pitch in @ink {
    if pitch is some(degree) { shape_of(degree) == @puzzle.sheet.shapes[note] }
  }
  // A pitch that the page gives is the song's own, and stays.
  claim every note, pitch in @ink {
    if is_given(@puzzle.sheet, note) { pitch == @puzzle.song[note] }
  }
  // Pencil is only where there's no ink, and it matches its shapes too.
  claim lies_between(@pencil, @ink)
  claim every stroke in @pencil { shape_of(stroke.degree) == @puzzle.sheet.shapes[stroke.note] }

// Whether a note's pitch is on the page from the start.
pub fn is_given(sheet: Sheet, note: Note) -> Bool {
  spec is_printed = any degree: Degree {
    sheet.marks.has(Clue { first: note, second: note, demand: :printed(degree) })
  }

  claim result == (sheet.shapes[note] == shape_of(7) or is_printed)

  sheet.shapes[note] == :diamond
    or sheet.marks.any(mark => mark.first == note and mark.demand is :printed(_))
}

pub fn Game.new(puzzle: Puzzle) -> Game {
  claim result.puzzle == puzzle and result.pencil.is_empty()
  claim every note, pitch in result.ink { (pitch is not none) == is_given(puzzle.sheet, note) }

  ink = List.filled_by(puzzle.song.size, note => if is_given(puzzle.sheet, note) {
    some(puzzle.song[note])
  } else {
    none
  })

  Game { puzzle, ink }
}

// Inks a pitch, or rubs one out, and either takes the place of the note's pencil. Nothing happens
// if the note is given or has another shape.
pub fn Game.write_ink(edit self, note: Note, pitch: Degree?) {
  require note < @ink.size
  spec is_allowed = not is_given(old @puzzle.sheet, note)
    and if pitch is some(degree) { shape_of(degree) == old @puzzle.sheet.shapes[note] }
  claim @puzzle == old @puzzle
  claim @ink[note] == if is_allowed { pitch } else { old @ink[note] }
  claim every other in 0..@ink.size { other == note or @ink[other] == old @ink[other] }
  claim @pencil == if is_allowed { without(note, old @pencil) } else { old @pencil }

  if is_given(@puzzle.sheet, note) { return }
  if pitch is some(degree) and shape_of(degree) != @puzzle.sheet.shapes[note] { return }
  @pencil.retain(stroke => stroke.note != note)
  @ink[note] = pitch
}

spec fn without(note: Note, pencil: [Stroke]) -> [Stroke] {
  pencil.filter(stroke => stroke.note != note)
}

// Pencils a pitch, or rubs one out. Nothing happens if the note is inked or has another shape.
pub fn Game.write_pencil(edit self, note: Note, pitch: Degree?) {
  require note < @ink.size
  claim @puzzle == old @puzzle and @ink == old @ink

  // A note that's changed goes last, and the rest keep their order.
  claim match pitch {
    none => @pencil == without(note, old @pencil)
    some(degree) => if @ink[note] is none
        and shape_of(degree) == @puzzle.sheet.shapes[note]
        and not (old @pencil).has(Stroke { note, degree }) {
      @pencil == without(note, old @pencil) + [Stroke { note, degree }]
    } else {
      @pencil == old @pencil
    }
  }

  degree = pitch else return @pencil.retain(stroke => stroke.note != note)
  if @ink[note] is not none or shape_of(degree) != @puzzle.sheet.shapes[note] { return }
  if @pencil.has(Stroke { note, degree }) { return }
  @pencil.retain(stroke => stroke.note != note)
  @pencil.push(Stroke { note, degree })
}

// Each note's pitch, whether it's in ink or in pencil. This is what's drawn and sung.
pub fn Game.pitches(self) -> Known { overlay(@ink, @pencil) }

pub fn Game.ink_pencil(edit self) {
  claim @puzzle == old @puzzle and @ink == old @pitches() and @pencil.is_empty()

  // It takes none of the player's ink.
  claim every note, pitch in old @ink { pitch is none or @ink[note] == pitch }

  @ink = @pitches()
  @pencil.clear()
}

pub fn Game.rub_out_pencil(edit self) {
  claim @puzzle == old @puzzle and @ink == old @ink and @pencil.is_empty()

  @pencil.clear()
}

pub fn Game.supposed(self) -> List<Stroke> { suppositions(@puzzle.sheet, @ink, @pencil) }

pub fn Game.finding(self) -> Finding? {
  // A player whose ink is right is never told otherwise, and never led to a wrong pitch.
  claim if agrees(@ink, @puzzle.song) {
    result is not some(:wrong_ink)
      and if result is some(:disproved(stroke)) {
        @puzzle.song[stroke.note] == other_reading(stroke.degree)
      }
  }

  prove @puzzle.sheet.fits(@puzzle.song)
  weigh(@puzzle.sheet, @ink, @pencil)
}

// If a supposed pitch has been shown wrong, inks its other reading in place of its trial.
pub fn Game.ink_finding(edit self) {
  claim @puzzle == old @puzzle
  claim if (old self).finding() is some(:disproved(stroke)) {
    // The pencil that stays is just what was written before that stroke.
    (old @pencil).get(@pencil.size) == stroke
      and @pencil == (old @pencil)[..@pencil.size]
      and old @ink[stroke.note] is none
      and @ink == (old @ink).with_item_at(stroke.note, some(other_reading(stroke.degree)))
  } else {
    self == old self
  }

  claim if agrees(old @ink, @puzzle.song) { agrees(@ink, @puzzle.song) }

  some(:disproved(stroke)) = @finding() else return
  @pencil.truncate(@pencil.find(stroke) else panic("a finding is about the pencil"))
  @write_ink(stroke.note, other_reading(stroke.degree))
}

pub fn Game.broken_clues(self) -> List<Clue> {
  // A player who has made no mistake is never told of one.
  claim if agrees(@pitches(), @puzzle.song) { result.is_empty() }

  // A clue counts as broken just when both of its notes have a pitch, and it doesn't allow them.
  claim every clue: Clue {
    result.has(clue)
      == (@puzzle.sheet.clues.has(clue)
        and @pitches()[clue.first] is some(first)
        and @pitches()[clue.second] is some(second)
        and not clue.allows(first, second))
  }

  pitches = @pitches()
  @puzzle.sheet.clues.filter(clue => clue.is_kept_by(pitches) == false)
}

pub fn Game.notes_left(self) -> Size { @ink.count(pitch => pitch is none) }

// The player wins by the printed rules, and never by matching something that's hidden.
pub fn Game.is_won(self) -> Bool {
  claim result == every note, pitch in @ink { pitch == @puzzle.song[note] }

  if @ink.any(pitch => pitch is none) or not @broken_clues().is_empty() { return false }

  // The ink is now a song that fits the sheet, and there's only one of those.
  spec sung = @ink.map(pitch => pitch else 1)
  prove @puzzle.sheet.fits(sung)
  true
}
