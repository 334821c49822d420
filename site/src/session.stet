// The tune that's open, and what the player has done with it.
import router
import storage
import extra/undo
import ./finale
import ./game { Game }
import ./hints { Hint, find_hint }
import ./playback
import ./scale { Degree }
import ./setter { set_leaf }
import ./tune { TuneId }
import ./tunebook { Tunebook }
import ./voices { Note, beat_of }

// The page's first version kept the tunebook here, and this stands in until the next save.
live first_book = storage.slot("tunebook", Tunebook {}, on.outside_change: catch_up())

// Only this area outlasts a browser that's killed.
pub live book =
  storage.slot("tunebook", @first_book.value, area: :unsent, on.outside_change: catch_up())

pub var leaf = set_leaf(TuneId.from_slug(router.query("tune") else "") else @book.value.latest())
pub var game = saved_game()
pub var selected: Note? = none
var history = undo.History<Text>.new()

// A hint first says where to look, and gives its reasons only when the player asks for them.
pub var hint: Hint? = none
pub var is_hint_explained = false

// Whether the choir answers each pitch that's pressed with its chord.
pub live is_echoing = @book.value.is_echoing

pub live broken = @game.broken_clues()
pub live hinted_clues = @hint.map(hint => hint.clues()) else []
pub live is_won = @game.is_won()
pub live can_undo = @history.can_undo() and not @is_won
pub live can_redo = @history.can_redo()
pub live is_begun = @game.chosen != Game(@leaf.puzzle).chosen
pub live beats = @leaf.tune.lines.sum()

// The tune that's named, sung and saved is the one that's being played.
tested claim @game.puzzle == @leaf.puzzle

// A hint that's showing is still about the page as it stands.
tested claim if @hint is some(shown) {
  (@game.chosen[shown.note()] is none) == (shown is not :mistake(_))
}

pub fn open(id: TuneId) {
  // Loading the open tune again would forget what there is to undo.
  if id == @leaf.id { return }
  @leaf = set_leaf(id)
  @selected = none
  load()
}

// The address always names the open tune, so that it can be sent to a friend.
task keep_address {
  restart on @leaf.id

  router.replace("?tune={@leaf.id.slug()}")
}

fn saved_game() -> Game { Game.resume(@leaf.puzzle, @book.value.choices_for(@leaf.id)) }

fn load() {
  finale.leave()
  @game = saved_game()
  @history.clear()
  @hint = none
}

// Takes up what another tab has done to the open tune, or what a crash had taken from it.
fn catch_up() {
  if saved_game().chosen != @game.chosen { load() }
}

// Every change that the player makes comes through here, so that it's saved and no hint outlives
// it.
fn adopt(changed: Game) {
  @game = changed
  @hint = none
  id = @leaf.id
  @book.change(it => it.record(id, changed))
}

pub fn turn_page(pages: Int) {
  if @leaf.id.turned(pages) is some(id) { open(id) }
}

pub fn select(note: Note) { @selected = note }

// A press only selects, since a score that moved under the pointer would turn a double click into a
// choice for another note.
pub fn show(note: Note) {
  select(note)
  Window.scroll_into_view("note-{note}")
}

// A first press on a chosen pitch only selects it, so that looking at a note never erases it.
pub fn press(note: Note, degree: Degree) {
  is_second_press = @selected == note and @game.chosen[note] == degree
  write(note, if is_second_press { none } else { degree })
}

// A settled note hides its other reading until it's selected or hovered over. A finger can't hover,
// so wherever its first touch lands, it counts as a press on the pitch that's showing.
pub fn touch(note: Note, degree: Degree) {
  press(note, if @selected == note { degree } else { @game.chosen[note] else degree })
}

pub fn write(note: Note, choice: Degree?) {
  select(note)
  var changed = copy @game
  changed.choose(note, choice)

  // A song that's been recovered can't be spoiled by a stray press.
  if not @is_won and changed.chosen != @game.chosen {
    @history.record(@game.to_text())
    adopt(changed)
    if @is_won { finale.enter_soon() }
  }

  if @is_echoing and @game.chosen[note] is not none { hear_chord(beat_of(note)) }
}

pub fn start_over() {
  if not @is_begun { return }
  finale.leave()
  @history.record(@game.to_text())
  adopt(Game(@leaf.puzzle))
}

pub fn step_back() {
  var choices = @game.to_text()
  if @can_undo and @history.undo(edit choices) { adopt(Game.resume(@leaf.puzzle, choices)) }
}

pub fn step_forward() {
  var choices = @game.to_text()
  if @history.redo(edit choices) { adopt(Game.resume(@leaf.puzzle, choices)) }
}

pub fn hear_chord(beat: Size) { playback.sing_chord(@leaf.tune, @game.chosen, beat) }

pub fn toggle_singing() {
  if playback.is_singing_tune {
    playback.stop()
  } else {
    playback.sing_tune(@leaf.tune, @game.chosen)
  }
}

pub fn toggle_echo() { @book.change(it => it.is_echoing = not it.is_echoing) }

// Finds a hint, then explains it, and then acts on it. A mistake has no more to explain.
pub fn advance_hint() {
  shown = @hint else return ask_for_hint()
  if @is_hint_explained or shown is :mistake(_) {
    write(shown.note(), shown.choice())
  } else {
    @is_hint_explained = true
  }
}

fn ask_for_hint() {
  @hint = find_hint(@game, @selected else 0)
  @is_hint_explained = false
  if @hint is some(hint) { show(hint.note()) }
}

pub fn dismiss_hint() { @hint = none }
