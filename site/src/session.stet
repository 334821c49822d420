// The tune that's open, and each way that its game can change.
import router
import extra/undo
import ./finale
import ./game { Game }
import ./saved_game { SavedGame }
import ./saving
import ./scale { Degree }
import ./selection
import ./setter { set_leaf }
import ./shown_hint
import ./tune { TuneId }
import ./voices { Note }
import ./writing

pub var leaf = set_leaf(linked_tune() else saving.book.value.latest())
pub var game = game_in_book()

var history = undo.History<SavedGame>.new()

pub live pitches = @game.pitches()
pub live supposed = @game.supposed()
pub live finding = @game.finding()
pub live broken = @game.broken_clues()
pub live is_won = @game.is_won()
pub live can_undo = @history.can_undo() and not @is_won
pub live can_redo = @history.can_redo()
pub live is_begun = @pitches != Game(@leaf.puzzle).ink
pub live beats = @leaf.tune.lines.sum()

// The tune that's named, sung and saved is the one that's being played.
tested claim @game.puzzle == @leaf.puzzle

pub fn is_penciled(note: Note) -> Bool { @game.ink[note] != @pitches[note] }

fn linked_tune() -> TuneId? { TuneId.from_slug(try router.query("tune")) }

// The address always names the open tune, so that it can be sent to a friend.
task keep_address {
  restart on @leaf.id

  router.replace("?tune={@leaf.id.slug()}")
}

pub fn open(id: TuneId) {
  // Loading the open tune again would forget what there is to undo.
  if id == @leaf.id { return }
  @leaf = set_leaf(id)
  selection.clear()
  writing.turn_pencil_off()
  load()
}

pub fn turn_page(pages: Int) {
  if @leaf.id.turned(pages) is some(id) { open(id) }
}

// Takes up what another tab has done to the open tune, or what a crash had taken from it.
pub fn catch_up() {
  if game_in_book() != @game { load() }
}

fn game_in_book() -> Game { saving.book.value.saved_game(@leaf.id).resume(@leaf.puzzle) }

// The game comes from the tunebook, so there's nothing to save and nothing to undo.
fn load() {
  finale.leave()
  @game = game_in_book()
  @history.clear()
  shown_hint.close()
}

// The rest of this file is the player's own changes. These three start from the game as this tab
// shows it.

pub fn write_ink(note: Note, pitch: Degree?) { play(it => it.write_ink(note, pitch)) }

pub fn ink_pencil() { play(it => it.ink_pencil()) }

// This doesn't go through `play`, which would refuse a game that's won.
pub fn start_over() {
  if not @is_begun { return }
  finale.leave()
  step_to(Game(@leaf.puzzle))
}

// These three read the save again first. The whole game is saved, so they would otherwise save over
// any ink that another tab has only just written.

pub fn write_pencil(note: Note, pitch: Degree?) {
  reread_and_play(it => it.write_pencil(note, pitch))
}

pub fn rub_out_pencil() { reread_and_play(it => it.rub_out_pencil()) }

// Reading the save again may bring a finding that the player hasn't seen.
pub fn ink_finding() {
  shown = @finding
  reread_and_play(it => if it.finding() == shown { it.ink_finding() })
}

fn reread_and_play(change: fn(edit Game)) {
  saving.read_again()
  catch_up()
  play(change)
}

// A change that does nothing isn't a step, and a song that's won can't be spoiled by a stray press.
fn play(change: fn(edit Game)) {
  var changed = copy @game
  change(edit changed)
  if @is_won or changed == @game { return }
  step_to(changed)
  if @is_won { finale.enter_soon() }
}

// Every step of Undo is recorded here.
fn step_to(changed: Game) {
  @history.record(SavedGame.of(@game))
  show_and_save(changed)
}

// Undo and Redo move between those steps, and don't read the save again.
pub fn step_back() {
  var saved = SavedGame.of(@game)
  if @can_undo and @history.undo(edit saved) { show_and_save(saved.resume(@leaf.puzzle)) }
}

pub fn step_forward() {
  var saved = SavedGame.of(@game)
  if @history.redo(edit saved) { show_and_save(saved.resume(@leaf.puzzle)) }
}

// Each of the player's changes ends here, so that it's saved and no hint outlives it.
fn show_and_save(changed: Game) {
  @game = changed
  shown_hint.close()
  saving.record(@leaf.id, changed)
}
