import ./support/samples { amen, amen_with }
import ./voices { Note }

test "ink comes back as it was saved" (moves: List<(u8, Degree?)>) {
  var game = Game(amen())
  for (note, pitch) in moves { game.write_ink(note % 8, pitch) }
  expect SavedGame.of(game).resume(amen()).ink == game.ink
  expect SavedGame.of(game).notes_left() == game.notes_left()
}

test "damaged text loses only what can't be right" {
  expect SavedGame.of(amen_with("2x9é611")).ink == "27..3.11"
  expect SavedGame.of(amen_with("2725")).ink == ".7..3..."
}

test "pencil comes back in its order" (moves: List<(Bool, u8, Degree?)>) {
  var game = Game(amen())
  for (is_pencil, note, pitch) in moves {
    if is_pencil { game.write_pencil(note % 8, pitch) } else { game.write_ink(note % 8, pitch) }
  }

  expect SavedGame.of(game).resume(amen()) == game
}

fn saved_with(pencil: [(Note, Degree)]) -> SavedGame {
  SavedGame { ink: "27..3...", pencil: pencil.map(((note, degree)) => Stroke { note, degree }) }
}

test "damaged pencil loses only the strokes that can't be right" {
  damaged = saved_with([(7, 1), (8, 1), (0, 5), (1, 7), (2, 3), (3, 2), (7, 4)])
  expect SavedGame.of(damaged.resume(amen())) == saved_with([(3, 2), (7, 4)])
}
