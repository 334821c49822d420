import ./saved_game { SavedGame }
import ./support/samples { amen, amen_with }

fn ink_of(game: Game) -> Text { SavedGame.of(game).ink }

test "a game begins with only its diamonds and printed pitches" {
  game = Game(amen())
  expect ink_of(game) == ".7..3..." and game.notes_left() == 6
  expect game.broken_clues().is_empty() and not game.is_won()
}

test "a pitch of the wrong shape is refused, and a given one can't be changed" {
  var game = Game(amen())
  game.write_ink(0, 3)
  game.write_ink(1, none)
  game.write_ink(4, 6)
  expect ink_of(game) == ".7..3..."
  game.write_ink(0, 5)
  expect ink_of(game) == "57..3..."
}

test "a full page with a mistake in it isn't won" {
  var game = amen_with("57253511")
  expect game.notes_left() == 0 and not game.is_won()
  expect game.broken_clues() == [Clue { first: 0, second: 4, demand: :motion(:step) }]
  game.write_ink(0, 2)
  expect game.is_won()
}

fn strokes(game: Game) -> List<(Int, Int)> {
  game.pencil.map(stroke => (Int(stroke.note), Int(stroke.degree)))
}

test "pencil is kept in the order written, and only a note that's changed goes last" {
  var game = Game(amen())
  game.write_pencil(7, 1)
  game.write_pencil(0, 2)
  game.write_pencil(2, 5)
  game.write_pencil(7, 1)
  expect strokes(game) == [(7, 1), (0, 2), (2, 5)]
  game.write_pencil(7, 4)
  game.write_pencil(2, none)
  expect strokes(game) == [(0, 2), (7, 4)]
}

test "pencil leaves ink alone, and ink takes the place of pencil unless its shape is wrong" {
  var game = amen_with("27..3...")
  for note in [0, 1, 4] { game.write_pencil(note, each<Degree?>(none, 5, 6)) }
  game.write_pencil(2, 3)
  expect ink_of(game) == "27..3..." and game.pencil.is_empty()
  game.write_pencil(2, 5)
  game.write_pencil(3, 5)
  game.write_ink(2, 3)
  expect strokes(game) == [(2, 5), (3, 5)]
  game.write_ink(2, 2)
  game.write_ink(3, none)
  expect ink_of(game) == "272.3..." and game.pencil.is_empty()
}

test "pencil breaks a clue as ink does, but doesn't win" {
  var game = amen_with(".7253511")
  game.write_pencil(0, 5)
  expect game.broken_clues() == [Clue { first: 0, second: 4, demand: :motion(:step) }]
  game.write_pencil(0, 2)
  expect game.broken_clues().is_empty() and game.notes_left() == 1 and not game.is_won()
}
