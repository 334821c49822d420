// The tune that's open, and what the player has done with it.
import ./game { Game, is_given }
import ./hints { Hint, find_hint }
import ./scale { Degree }
import ./setter { set_leaf }
import ./tune { TuneId }
import ./voices { Note }

pub var leaf = set_leaf(TuneId { level: :lesson, number: 1 })
pub var game = Game(@leaf.puzzle)
pub var selected: Note? = none

// A hint first says where to look, and gives its reasons only when the player asks for them.
pub var hint: Hint? = none
pub var is_hint_explained = false

pub live broken = @game.broken_clues()
pub live hinted_clues = @hint.map(hint => hint.clues()) else []
pub live is_won = @game.is_won()
pub live beats = @leaf.tune.lines.sum()

pub fn open(id: TuneId) {
  @leaf = set_leaf(id)
  @game = Game(@leaf.puzzle)
  @selected = none
  @hint = none
}

pub fn select(note: Note) {
  @selected = note
  Window.scroll_into_view("note-{note}")
}

// A first press on a chosen pitch only selects it, so that looking at a note never erases it.
pub fn press(note: Note, degree: Degree) {
  is_second_press = @selected == note and @game.chosen[note] == degree
  write(note, if is_second_press { none } else { degree })
}

// A song that's been recovered can't be spoiled by a stray press.
pub fn write(note: Note, choice: Degree?) {
  select(note)
  if @is_won or @game.chosen[note] == choice or is_given(@game.puzzle.sheet, note) { return }
  @game.choose(note, choice)
  @hint = none
}

// Finds a hint, then explains it, and then acts on it. A mistake has no more to explain.
pub fn advance_hint() {
  shown = @hint else return ask_for_hint()
  if @is_hint_explained or shown is :mistake(_) {
    write(shown.note(), shown.choice())
  } else {
    @is_hint_explained = true
  }
}

fn ask_for_hint() {
  @hint = find_hint(@game, @selected else 0)
  @is_hint_explained = false
  if @hint is some(hint) { select(hint.note()) }
}

pub fn dismiss_hint() { @hint = none }
