// The tune that's open, and what the player has done with it.
import router
import extra/undo
import ./finale
import ./game { Game }
import ./saved_game { SavedGame }
import ./saving
import ./scale { Degree }
import ./selection
import ./setter { set_leaf }
import ./shown_hint
import ./tune { TuneId }
import ./voices { Note }
import ./writing

pub var leaf = set_leaf(TuneId.from_slug(router.query("tune") else "") else saving.book.value.latest())
pub var game = game_in_book()

var history = undo.History<SavedGame>.new()

pub live pitches = @game.pitches()
pub live supposed = @game.supposed()
pub live finding = @game.finding()
pub live broken = @game.broken_clues()
pub live is_won = @game.is_won()
pub live can_undo = @history.can_undo() and not @is_won
pub live can_redo = @history.can_redo()
pub live is_begun = @pitches != Game(@leaf.puzzle).ink
pub live beats = @leaf.tune.lines.sum()

// The tune that's named, sung and saved is the one that's being played.
tested claim @game.puzzle == @leaf.puzzle

pub fn open(id: TuneId) {
  // Loading the open tune again would forget what there is to undo.
  if id == @leaf.id { return }
  @leaf = set_leaf(id)
  selection.clear()
  writing.turn_pencil_off()
  load()
}

// The address always names the open tune, so that it can be sent to a friend.
task keep_address {
  restart on @leaf.id

  router.replace("?tune={@leaf.id.slug()}")
}

fn game_in_book() -> Game { saving.book.value.saved_game(@leaf.id).resume(@leaf.puzzle) }

fn load() {
  finale.leave()
  @game = game_in_book()
  @history.clear()
  shown_hint.close()
}

// Takes up what another tab has done to the open tune, or what a crash had taken from it.
pub fn catch_up() {
  if game_in_book() != @game { load() }
}

// Every change that the player makes comes through here, so that it's saved and no hint outlives
// it.
fn adopt(changed: Game) {
  @game = changed
  shown_hint.close()
  saving.record(@leaf.id, changed)
}

pub fn turn_page(pages: Int) {
  if @leaf.id.turned(pages) is some(id) { open(id) }
}

pub fn is_penciled(note: Note) -> Bool { @game.ink[note] != @pitches[note] }

pub fn write_ink(note: Note, pitch: Degree?) { take_step(it => it.write_ink(note, pitch)) }

pub fn write_pencil(note: Note, pitch: Degree?) { change_pencil(it => it.write_pencil(note, pitch)) }

pub fn ink_pencil() { take_step(it => it.ink_pencil()) }

// Catching up with another tab may bring a finding that the player hasn't seen.
pub fn ink_finding() {
  shown = @finding
  change_pencil(it => if it.finding() == shown { it.ink_finding() })
}

pub fn rub_out_pencil() { change_pencil(it => it.rub_out_pencil()) }

// The whole game is saved, so this first takes up any ink that another tab has only just saved.
fn change_pencil(change: fn(edit Game)) {
  saving.read_again()
  catch_up()
  take_step(change)
}

// Makes a change as one step of Undo, unless it changes nothing.
fn take_step(change: fn(edit Game)) {
  var changed = copy @game
  change(edit changed)

  // A song that's been recovered can't be spoiled by a stray press.
  if @is_won or changed == @game { return }
  @history.record(SavedGame.of(@game))
  adopt(changed)
  if @is_won { finale.enter_soon() }
}

pub fn start_over() {
  if not @is_begun { return }
  finale.leave()
  @history.record(SavedGame.of(@game))
  adopt(Game(@leaf.puzzle))
}

pub fn step_back() {
  var saved = SavedGame.of(@game)
  if @can_undo and @history.undo(edit saved) { adopt(saved.resume(@leaf.puzzle)) }
}

pub fn step_forward() {
  var saved = SavedGame.of(@game)
  if @history.redo(edit saved) { adopt(saved.resume(@leaf.puzzle)) }
}
