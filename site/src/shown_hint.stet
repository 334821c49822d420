// The hint that's on the card. It first says where to look, and gives its reasons only when the
// player asks for them.
import ./hints { Hint, find_hint }
import ./selection
import ./session
import ./writing

pub var hint: Hint? = none
pub var is_explained = false

pub live clues = @hint.map(hint => hint.clues()) else []

// A hint that's showing is still about the page as it stands.
tested claim if @hint is some(shown) {
  (session.game.ink[shown.note()] is none) == (shown is not :mistake(_))
}

// Finds a hint, then explains it, and then acts on it. A mistake has no more to explain.
pub fn advance() {
  shown = @hint else return find()
  if @is_explained or shown is :mistake(_) {
    session.write_ink(shown.note(), shown.pitch())
    writing.attend_to(shown.note())
  } else {
    @is_explained = true
  }
}

fn find() {
  @hint = find_hint(session.game, selection.place)
  @is_explained = false
  if @hint is some(hint) { selection.show(hint.note()) }
}

pub fn close() { @hint = none }
