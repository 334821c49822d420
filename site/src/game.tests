import ./samples { amen }

test "a game begins with only its diamonds and printed pitches" {
  game = Game(amen())
  expect game.to_text() == ".7..3..." and game.notes_left() == 6
  expect game.broken_clues().is_empty() and not game.is_won()
}

test "a pitch of the wrong shape is refused, and a given one can't be changed" {
  var game = Game(amen())
  game.choose(0, 3)
  game.choose(1, none)
  game.choose(4, 6)
  expect game.to_text() == ".7..3..."
  game.choose(0, 5)
  expect game.to_text() == "57..3..."
}

test "a full page with a mistake in it isn't won" {
  var game = Game.resume(amen(), "57253511")
  expect game.notes_left() == 0 and not game.is_won()
  expect game.broken_clues() == [Clue { first: 0, second: 4, demand: :motion(:step) }]
  game.choose(0, 2)
  expect game.is_won()
}

test "choices come back as they were saved" (moves: List<(u8, Degree?)>) {
  var game = Game(amen())
  for (note, choice) in moves { game.choose(note % 8, choice) }
  expect Game.resume(amen(), game.to_text()).chosen == game.chosen
}

test "damaged text loses only what can't be right" {
  expect Game.resume(amen(), "2x9é611").to_text() == "27..3.11"
  expect Game.resume(amen(), "2725").to_text() == ".7..3..."
}

fn strokes(game: Game) -> List<(Int, Int)> {
  game.pencil.map(stroke => (Int(stroke.note), Int(stroke.degree)))
}

test "pencil is kept in the order written, and only a note that's changed goes last" {
  var game = Game(amen())
  game.sketch(7, 1)
  game.sketch(0, 2)
  game.sketch(2, 5)
  game.sketch(7, 1)
  expect strokes(game) == [(7, 1), (0, 2), (2, 5)]
  game.sketch(7, 4)
  game.sketch(2, none)
  expect strokes(game) == [(0, 2), (7, 4)]
}

test "pencil leaves ink alone, and ink takes the place of pencil unless its shape is wrong" {
  var game = Game.resume(amen(), "27..3...")
  for note in [0, 1, 4] { game.sketch(note, each<Degree?>(none, 5, 6)) }
  game.sketch(2, 3)
  expect game.to_text() == "27..3..." and game.pencil.is_empty()
  game.sketch(2, 5)
  game.sketch(3, 5)
  game.choose(2, 3)
  expect strokes(game) == [(2, 5), (3, 5)]
  game.choose(2, 2)
  game.choose(3, none)
  expect game.to_text() == "272.3..." and game.pencil.is_empty()
}

test "pencil breaks a clue as ink does, but doesn't win" {
  var game = Game.resume(amen(), ".7253511")
  game.sketch(0, 5)
  expect game.broken_clues() == [Clue { first: 0, second: 4, demand: :motion(:step) }]
  game.sketch(0, 2)
  expect game.broken_clues().is_empty() and game.notes_left() == 1 and not game.is_won()
}

test "pencil comes back in its order" (moves: List<(Bool, u8, Degree?)>) {
  var game = Game(amen())
  for (is_pencil, note, choice) in moves {
    if is_pencil { game.sketch(note % 8, choice) } else { game.choose(note % 8, choice) }
  }

  expect Game.resume(amen(), game.to_text(), pencil: game.pencil) == game
}

test "damaged pencil loses only the strokes that can't be right" {
  saved: List<(Note, Degree)> = [(7, 1), (8, 1), (0, 5), (1, 7), (2, 3), (3, 2), (7, 4)]
  pencil = saved.map(((note, degree)) => Stroke { note, degree })
  game = Game.resume(amen(), "27..3...", pencil: pencil)
  expect game.to_text() == "27..3..." and strokes(game) == [(3, 2), (7, 4)]
}
