// The tune that's open, and what the player has done with it.
import ./game { Game, is_given }
import ./scale { Degree }
import ./setter { set_leaf }
import ./tune { TuneId }
import ./voices { Note }

pub var leaf = set_leaf(TuneId { level: :lesson, number: 1 })
pub var game = Game(@leaf.puzzle)
pub var selected: Note? = none

pub live broken = @game.broken_clues()
pub live is_won = @game.is_won()
pub live beats = @leaf.tune.lines.sum()

pub fn open(id: TuneId) {
  @leaf = set_leaf(id)
  @game = Game(@leaf.puzzle)
  @selected = none
}

pub fn select(note: Note) { @selected = note }

// A first press on a chosen pitch only selects it, so that looking at a note never erases it.
pub fn press(note: Note, degree: Degree) {
  is_second_press = @selected == note and @game.chosen[note] == degree
  write(note, if is_second_press { none } else { degree })
}

// A song that's been recovered can't be spoiled by a stray press.
pub fn write(note: Note, choice: Degree?) {
  select(note)
  if not @is_won { @game.choose(note, choice) }
}
