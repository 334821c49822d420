import ./setter { set_leaf }
import ./support/samples { amen, amen_with }
import ./tune { TuneId }

// Checks a hint's story as a doubtful player would, one clue at a time.
fn is_convincing(found: Refutation, game: Game) -> Bool {
  sheet = game.puzzle.sheet
  var known = copy game.ink
  known[found.note] = found.supposed
  for step in found.steps {
    if consult(sheet, known, step.clue) != :settles(step) { return false }
    known[step.note] = step.degree
  }

  consult(sheet, known, found.broken) == :broken
}

test "hints alone finish any tune, and each one's reasons hold up" (id: TuneId) {
  set_time_limit(120s)
  var game = Game(set_leaf(id).puzzle)
  for _ in 0..game.notes_left() {
    hint = find_hint(game, 0) else panic("the hints ran out")
    if hint is :refuted(found) { expect id.level == :anthem and is_convincing(found, game) }
    game.write_ink(hint.note(), hint.pitch())
  }

  expect game.is_won() and find_hint(game, 0) is none
}

test "a mistake is pointed out before anything is built on it" {
  game = amen_with(".75.3...")
  expect game.broken_clues().is_empty()
  expect find_hint(game, 0) == :mistake(2)
}

test "a hint stays near the player" {
  expect find_hint(Game(amen()), 0)?.note() == 0
  expect find_hint(Game(amen()), 7)?.note() == 5
}
