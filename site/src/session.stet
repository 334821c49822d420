// The tune that's open, and what the player has done with it.
import router
import extra/undo
import ./finale
import ./game { Game }
import ./hints { Hint, find_hint }
import ./saved_game { SavedGame }
import ./saving
import ./scale { Degree }
import ./selection
import ./setter { set_leaf }
import ./sound
import ./tune { TuneId }
import ./voices { Note, beat_of }

pub var leaf = set_leaf(TuneId.from_slug(router.query("tune") else "") else saving.book.value.latest())
pub var game = game_in_book()
pub var is_pencil_on = false

var history = undo.History<SavedGame>.new()

// A hint first says where to look, and gives its reasons only when the player asks for them.
pub var hint: Hint? = none
pub var is_hint_explained = false

pub live pitches = @game.pitches()
pub live supposed = @game.supposed()
pub live finding = @game.finding()
pub live broken = @game.broken_clues()
pub live hinted_clues = @hint.map(hint => hint.clues()) else []
pub live is_won = @game.is_won()
pub live can_undo = @history.can_undo() and not @is_won
pub live can_redo = @history.can_redo()
pub live is_begun = @pitches != Game(@leaf.puzzle).ink
pub live beats = @leaf.tune.lines.sum()

// The tune that's named, sung and saved is the one that's being played.
tested claim @game.puzzle == @leaf.puzzle

// A hint that's showing is still about the page as it stands.
tested claim if @hint is some(shown) {
  (@game.ink[shown.note()] is none) == (shown is not :mistake(_))
}

pub fn open(id: TuneId) {
  // Loading the open tune again would forget what there is to undo.
  if id == @leaf.id { return }
  @leaf = set_leaf(id)
  selection.clear()
  @is_pencil_on = false
  load()
}

// The address always names the open tune, so that it can be sent to a friend.
task keep_address {
  restart on @leaf.id

  router.replace("?tune={@leaf.id.slug()}")
}

fn game_in_book() -> Game { saving.book.value.saved_game(@leaf.id).resume(@leaf.puzzle) }

fn load() {
  finale.leave()
  @game = game_in_book()
  @history.clear()
  @hint = none
}

// Takes up what another tab has done to the open tune, or what a crash had taken from it.
pub fn catch_up() {
  if game_in_book() != @game { load() }
}

// Every change that the player makes comes through here, so that it's saved and no hint outlives
// it.
fn adopt(changed: Game) {
  @game = changed
  @hint = none
  saving.record(@leaf.id, changed)
}

pub fn turn_page(pages: Int) {
  if @leaf.id.turned(pages) is some(id) { open(id) }
}

pub fn toggle_pencil() { @is_pencil_on = not @is_pencil_on }

pub fn is_penciled(note: Note) -> Bool { @game.ink[note] != @pitches[note] }

// A first press on a written pitch only selects it, so that looking at a note never erases it. With
// Pencil off, a penciled pitch counts as unwritten, and any press inks it.
pub fn press(note: Note, degree: Degree) {
  written = if @is_pencil_on { @pitches[note] } else { @game.ink[note] }
  is_second_press = selection.note == note and written == degree
  write(note, if is_second_press { none } else { degree })
}

// A settled note hides its other reading until it's selected or hovered over. A finger can't hover,
// so a first touch that lands on the hidden one only selects the note.
pub fn touch(note: Note, degree: Degree) {
  is_hidden = selection.note != note and @pitches[note] is some(showing) and showing != degree
  if is_hidden { attend_to(note) } else { press(note, degree) }
}

pub fn write(note: Note, pitch: Degree?) {
  if not @is_pencil_on { return write_in_ink(note, pitch) }
  change_pencil(it => it.write_pencil(note, pitch))
  attend_to(note)
}

fn write_in_ink(note: Note, pitch: Degree?) {
  take_step(it => it.write_ink(note, pitch))
  attend_to(note)
}

fn attend_to(note: Note) {
  selection.select(note)
  if sound.is_echoing and @pitches[note] is not none { sound.hear_chord(beat_of(note)) }
}

pub fn ink_pencil() { take_step(it => it.ink_pencil()) }

// Catching up with another tab may bring a finding that the player hasn't seen.
pub fn ink_finding() {
  shown = @finding
  change_pencil(it => if it.finding() == shown { it.ink_finding() })
}

pub fn rub_out_pencil() { change_pencil(it => it.rub_out_pencil()) }

// The whole game is saved, so this first takes up any ink that another tab has only just saved.
fn change_pencil(change: fn(edit Game)) {
  saving.read_again()
  catch_up()
  take_step(change)
}

// Makes a change as one step of Undo, unless it changes nothing.
fn take_step(change: fn(edit Game)) {
  var changed = copy @game
  change(edit changed)

  // A song that's been recovered can't be spoiled by a stray press.
  if @is_won or changed == @game { return }
  @history.record(SavedGame.of(@game))
  adopt(changed)
  if @is_won { finale.enter_soon() }
}

pub fn start_over() {
  if not @is_begun { return }
  finale.leave()
  @history.record(SavedGame.of(@game))
  adopt(Game(@leaf.puzzle))
}

pub fn step_back() {
  var saved = SavedGame.of(@game)
  if @can_undo and @history.undo(edit saved) { adopt(saved.resume(@leaf.puzzle)) }
}

pub fn step_forward() {
  var saved = SavedGame.of(@game)
  if @history.redo(edit saved) { adopt(saved.resume(@leaf.puzzle)) }
}

// Finds a hint, then explains it, and then acts on it. A mistake has no more to explain.
pub fn advance_hint() {
  shown = @hint else return ask_for_hint()
  if @is_hint_explained or shown is :mistake(_) {
    write_in_ink(shown.note(), shown.pitch())
  } else {
    @is_hint_explained = true
  }
}

fn ask_for_hint() {
  @hint = find_hint(@game, selection.place)
  @is_hint_explained = false
  if @hint is some(hint) { selection.show(hint.note()) }
}

pub fn dismiss_hint() { @hint = none }
