import ./samples { amen }

test "a game begins with only its diamonds and printed pitches" {
  game = Game(amen())
  expect game.to_text() == ".7..3..." and game.notes_left() == 6
  expect game.broken_clues().is_empty() and not game.is_won()
}

test "a pitch of the wrong shape is refused, and a given one can't be changed" {
  var game = Game(amen())
  game.write_ink(0, 3)
  game.write_ink(1, none)
  game.write_ink(4, 6)
  expect game.to_text() == ".7..3..."
  game.write_ink(0, 5)
  expect game.to_text() == "57..3..."
}

test "a full page with a mistake in it isn't won" {
  var game = Game.resume(amen(), "57253511")
  expect game.notes_left() == 0 and not game.is_won()
  expect game.broken_clues() == [Clue { first: 0, second: 4, demand: :motion(:step) }]
  game.write_ink(0, 2)
  expect game.is_won()
}

test "ink comes back as it was saved" (moves: List<(u8, Degree?)>) {
  var game = Game(amen())
  for (note, pitch) in moves { game.write_ink(note % 8, pitch) }
  expect Game.resume(amen(), game.to_text()).ink == game.ink
}

test "damaged text loses only what can't be right" {
  expect Game.resume(amen(), "2x9é611").to_text() == "27..3.11"
  expect Game.resume(amen(), "2725").to_text() == ".7..3..."
}

fn strokes(game: Game) -> List<(Int, Int)> {
  game.pencil.map(stroke => (Int(stroke.note), Int(stroke.degree)))
}

test "pencil is kept in the order written, and only a note that's changed goes last" {
  var game = Game(amen())
  game.write_pencil(7, 1)
  game.write_pencil(0, 2)
  game.write_pencil(2, 5)
  game.write_pencil(7, 1)
  expect strokes(game) == [(7, 1), (0, 2), (2, 5)]
  game.write_pencil(7, 4)
  game.write_pencil(2, none)
  expect strokes(game) == [(0, 2), (7, 4)]
}

test "pencil leaves ink alone, and ink takes the place of pencil unless its shape is wrong" {
  var game = Game.resume(amen(), "27..3...")
  for note in [0, 1, 4] { game.write_pencil(note, each<Degree?>(none, 5, 6)) }
  game.write_pencil(2, 3)
  expect game.to_text() == "27..3..." and game.pencil.is_empty()
  game.write_pencil(2, 5)
  game.write_pencil(3, 5)
  game.write_ink(2, 3)
  expect strokes(game) == [(2, 5), (3, 5)]
  game.write_ink(2, 2)
  game.write_ink(3, none)
  expect game.to_text() == "272.3..." and game.pencil.is_empty()
}

test "pencil breaks a clue as ink does, but doesn't win" {
  var game = Game.resume(amen(), ".7253511")
  game.write_pencil(0, 5)
  expect game.broken_clues() == [Clue { first: 0, second: 4, demand: :motion(:step) }]
  game.write_pencil(0, 2)
  expect game.broken_clues().is_empty() and game.notes_left() == 1 and not game.is_won()
}

test "pencil comes back in its order" (moves: List<(Bool, u8, Degree?)>) {
  var game = Game(amen())
  for (is_pencil, note, pitch) in moves {
    if is_pencil { game.write_pencil(note % 8, pitch) } else { game.write_ink(note % 8, pitch) }
  }

  expect Game.resume(amen(), game.to_text(), pencil: game.pencil) == game
}

test "damaged pencil loses only the strokes that can't be right" {
  saved: List<(Note, Degree)> = [(7, 1), (8, 1), (0, 5), (1, 7), (2, 3), (3, 2), (7, 4)]
  pencil = saved.map(((note, degree)) => Stroke { note, degree })
  game = Game.resume(amen(), "27..3...", pencil: pencil)
  expect game.to_text() == "27..3..." and strokes(game) == [(3, 2), (7, 4)]
}
