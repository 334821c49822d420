// The tune that's open, and what the player has done with it.
import ./finale
import ./game { Game }
import ./hints { Hint, find_hint }
import ./playback
import ./scale { Degree }
import ./setter { set_leaf }
import ./tune { TuneId }
import ./voices { Note, beat_of }

pub var leaf = set_leaf(TuneId { level: :lesson, number: 1 })
pub var game = Game(@leaf.puzzle)
pub var selected: Note? = none

// A hint first says where to look, and gives its reasons only when the player asks for them.
pub var hint: Hint? = none
pub var is_hint_explained = false

// Whether the choir answers each pitch that's pressed with its chord.
pub var is_echoing = true

pub live broken = @game.broken_clues()
pub live hinted_clues = @hint.map(hint => hint.clues()) else []
pub live is_won = @game.is_won()
pub live beats = @leaf.tune.lines.sum()

pub fn open(id: TuneId) {
  finale.leave()
  @leaf = set_leaf(id)
  @game = Game(@leaf.puzzle)
  @selected = none
  @hint = none
}

pub fn turn_page(pages: Int) {
  if @leaf.id.turned(pages) is some(id) { open(id) }
}

pub fn select(note: Note) {
  @selected = note
  Window.scroll_into_view("note-{note}")
}

// A first press on a chosen pitch only selects it, so that looking at a note never erases it.
pub fn press(note: Note, degree: Degree) {
  is_second_press = @selected == note and @game.chosen[note] == degree
  write(note, if is_second_press { none } else { degree })
}

pub fn write(note: Note, choice: Degree?) {
  select(note)
  var changed = copy @game
  changed.choose(note, choice)

  // A song that's been recovered can't be spoiled by a stray press.
  if not @is_won and changed.chosen != @game.chosen {
    @game = changed
    @hint = none
    if @is_won { finale.enter_soon() }
  }

  if @is_echoing and @game.chosen[note] is not none { hear_chord(beat_of(note)) }
}

pub fn hear_chord(beat: Size) { playback.sing_chord(@leaf.tune, @game.chosen, beat) }

pub fn toggle_singing() {
  if playback.is_singing_tune {
    playback.stop()
  } else {
    playback.sing_tune(@leaf.tune, @game.chosen)
  }
}

pub fn toggle_echo() { @is_echoing = not @is_echoing }

// Finds a hint, then explains it, and then acts on it. A mistake has no more to explain.
pub fn advance_hint() {
  shown = @hint else return ask_for_hint()
  if @is_hint_explained or shown is :mistake(_) {
    write(shown.note(), shown.choice())
  } else {
    @is_hint_explained = true
  }
}

fn ask_for_hint() {
  @hint = find_hint(@game, @selected else 0)
  @is_hint_explained = false
  if @hint is some(hint) { select(hint.note()) }
}

pub fn dismiss_hint() { @hint = none }
