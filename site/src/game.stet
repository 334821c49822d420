// A puzzle, and the pitches that the player has chosen for it.
import ./clues { Clue }
import ./pencil { Finding, Stroke, is_on_sheet, lies_between, overlay, suppositions, weigh }
import ./puzzle { Puzzle }
import ./scale { Degree, other_reading, shape_of }
import ./sheet { Sheet }
import ./solver { Known, agrees }
import ./voices { Note }

// `chosen` is the ink. The pencil is in the order that it was written.
pub type Game {
  pub readonly puzzle: Puzzle,
  pub readonly chosen: Known,
  pub readonly pencil: List<Stroke> = [],
}
  claim @chosen.size == @puzzle.song.size
  // Every pitch matches its shape.
  claim every note, choice in @chosen {
    if choice is some(degree) { shape_of(degree) == @puzzle.sheet.shapes[note] }
  }
  // A pitch that the page gives is the song's own, and stays.
  claim every note, choice in @chosen {
    if is_given(@puzzle.sheet, note) { choice == @puzzle.song[note] }
  }
  // Pencil is only where there's no ink, and it matches its shapes too.
  claim lies_between(@pencil, @chosen)
  claim every stroke in @pencil { shape_of(stroke.degree) == @puzzle.sheet.shapes[stroke.note] }

// Whether a note's pitch is on the page from the start.
pub fn is_given(sheet: Sheet, note: Note) -> Bool {
  spec is_printed = any degree: Degree {
    sheet.marks.has(Clue { first: note, second: note, demand: :printed(degree) })
  }

  claim result == (sheet.shapes[note] == shape_of(7) or is_printed)

  sheet.shapes[note] == :diamond
    or sheet.marks.any(mark => mark.first == note and mark.demand is :printed(_))
}

pub fn Game.new(puzzle: Puzzle) -> Game {
  claim result.puzzle == puzzle and result.pencil.is_empty()
  claim every note, choice in result.chosen { (choice is not none) == is_given(puzzle.sheet, note) }

  chosen = List.filled_by(puzzle.song.size, note => if is_given(puzzle.sheet, note) {
    some(puzzle.song[note])
  } else {
    none
  })

  Game { puzzle, chosen }
}

// Inks a pitch, or rubs one out, and either takes the place of the note's pencil. Nothing happens
// if the note is given or has another shape.
pub fn Game.choose(edit self, note: Note, choice: Degree?) {
  require note < @chosen.size
  spec is_allowed = not is_given(old @puzzle.sheet, note)
    and if choice is some(degree) { shape_of(degree) == old @puzzle.sheet.shapes[note] }
  claim @puzzle == old @puzzle
  claim @chosen[note] == if is_allowed { choice } else { old @chosen[note] }
  claim every other in 0..@chosen.size { other == note or @chosen[other] == old @chosen[other] }
  claim @pencil == if is_allowed { without(note, old @pencil) } else { old @pencil }

  if is_given(@puzzle.sheet, note) { return }
  if choice is some(degree) and shape_of(degree) != @puzzle.sheet.shapes[note] { return }
  @pencil.retain(stroke => stroke.note != note)
  @chosen[note] = choice
}

spec fn without(note: Note, pencil: [Stroke]) -> [Stroke] {
  pencil.filter(stroke => stroke.note != note)
}

// Pencils a pitch, or rubs one out. Nothing happens if the note is inked or has another shape.
pub fn Game.sketch(edit self, note: Note, choice: Degree?) {
  require note < @chosen.size
  claim @puzzle == old @puzzle and @chosen == old @chosen

  // A note that's changed goes last, and the rest keep their order.
  claim match choice {
    none => @pencil == without(note, old @pencil)
    some(degree) => if @chosen[note] is none
        and shape_of(degree) == @puzzle.sheet.shapes[note]
        and not (old @pencil).has(Stroke { note, degree }) {
      @pencil == without(note, old @pencil) + [Stroke { note, degree }]
    } else {
      @pencil == old @pencil
    }
  }

  degree = choice else return @pencil.retain(stroke => stroke.note != note)
  if @chosen[note] is not none or shape_of(degree) != @puzzle.sheet.shapes[note] { return }
  if @pencil.has(Stroke { note, degree }) { return }
  @pencil.retain(stroke => stroke.note != note)
  @pencil.push(Stroke { note, degree })
}

// What's on the page, in ink or in pencil.
pub fn Game.pitches(self) -> Known { overlay(@chosen, @pencil) }

pub fn Game.ink_pencil(edit self) {
  claim @puzzle == old @puzzle and @chosen == old @pitches() and @pencil.is_empty()

  // It takes none of the player's ink.
  claim every note, choice in old @chosen { choice is none or @chosen[note] == choice }

  @chosen = @pitches()
  @pencil.clear()
}

pub fn Game.rub_out_pencil(edit self) {
  claim @puzzle == old @puzzle and @chosen == old @chosen and @pencil.is_empty()

  @pencil.clear()
}

pub fn Game.supposed(self) -> List<Stroke> { suppositions(@puzzle.sheet, @chosen, @pencil) }

pub fn Game.finding(self) -> Finding? {
  // A player whose ink is right is never told otherwise, and never led to a wrong pitch.
  claim if agrees(@chosen, @puzzle.song) {
    result is not some(:wrong_ink)
      and if result is some(:disproved(stroke)) {
        @puzzle.song[stroke.note] == other_reading(stroke.degree)
      }
  }

  prove @puzzle.sheet.fits(@puzzle.song)
  weigh(@puzzle.sheet, @chosen, @pencil)
}

// If a supposed pitch has been shown wrong, inks its other reading in place of its trial.
pub fn Game.ink_finding(edit self) {
  claim @puzzle == old @puzzle
  claim if (old self).finding() is some(:disproved(stroke)) {
    // The pencil that stays is just what was written before that stroke.
    (old @pencil).get(@pencil.size) == stroke
      and @pencil == (old @pencil)[..@pencil.size]
      and old @chosen[stroke.note] is none
      and @chosen == (old @chosen).with_item_at(stroke.note, some(other_reading(stroke.degree)))
  } else {
    self == old self
  }

  claim if agrees(old @chosen, @puzzle.song) { agrees(@chosen, @puzzle.song) }

  some(:disproved(stroke)) = @finding() else return
  @pencil.truncate(@pencil.find(stroke) else panic("a finding is about the pencil"))
  @choose(stroke.note, other_reading(stroke.degree))
}

pub fn Game.broken_clues(self) -> List<Clue> {
  // A player who has made no mistake is never told of one.
  claim if agrees(@pitches(), @puzzle.song) { result.is_empty() }

  // A clue counts as broken just when both of its notes have a pitch, and it doesn't allow them.
  claim every clue: Clue {
    result.has(clue)
      == (@puzzle.sheet.clues.has(clue)
        and @pitches()[clue.first] is some(first)
        and @pitches()[clue.second] is some(second)
        and not clue.allows(first, second))
  }

  pitches = @pitches()
  @puzzle.sheet.clues.filter(clue => clue.is_kept_by(pitches) == false)
}

pub fn Game.notes_left(self) -> Size { @chosen.count(choice => choice is none) }

// The player wins by the printed rules, and never by matching something that's hidden.
pub fn Game.is_won(self) -> Bool {
  claim result == every note, choice in @chosen { choice == @puzzle.song[note] }

  if @chosen.any(choice => choice is none) or not @broken_clues().is_empty() { return false }

  // The choices are now a song that fits the sheet, and there's only one of those.
  spec sung = @chosen.map(choice => choice else 1)
  prove @puzzle.sheet.fits(sung)
  true
}

spec fn saved_byte(choice: Degree?) -> u8 { "1234567.".bytes[(choice else 8) - 1] }

// The ink as it's saved, with a digit for each note and a dot for one that's open.
pub fn Game.to_text(self) -> Text {
  claim result.bytes == @chosen.map(saved_byte)

  @chosen.map(choice => if choice is some(degree) { "{degree}" } else { "." }).join("")
}

// Saved text may have been edited by hand, so it's played in like any other choices.
pub fn Game.resume(puzzle: Puzzle, saved: Str, pencil: [Stroke] = []) -> Game {
  claim result.puzzle == puzzle

  // A game that was saved comes back with every choice as it was, and its pencil in the same order.
  claim every earlier: Game {
    if earlier.puzzle == puzzle and saved.bytes == earlier.chosen.map(saved_byte) {
      result.chosen == earlier.chosen and (pencil != earlier.pencil or result.pencil == pencil)
    }
  }

  var game = Game(puzzle)
  if saved.size != puzzle.song.size { return game }
  for note, digit in saved.bytes { game.choose(note, Degree.of(Int(digit) - Int('0'))) }
  spec inked = game
  for at, stroke in pencil {
    invariant game.puzzle == puzzle and game.chosen == inked.chosen
    invariant if is_on_sheet(pencil, puzzle.sheet, inked.chosen) { game.pencil == pencil[..at] }

    if stroke.note < saved.size { game.sketch(stroke.note, stroke.degree) }
  }

  game
}
