// A game without its puzzle, as the tunebook and Undo keep it.
import ./game { Game }
import ./pencil { Stroke, is_on_sheet }
import ./puzzle { Puzzle }
import ./scale { Degree }

// The ink has a digit for each note, or a dot for one that's open. The pencil is in the order that
// it was written.
pub data SavedGame { ink: Text, pencil: List<Stroke> = [] }

spec fn saved_byte(pitch: Degree?) -> u8 { "1234567.".bytes[(pitch else 8) - 1] }

pub fn SavedGame.of(game: Game) -> SavedGame {
  claim result.ink.bytes == game.ink.map(saved_byte) and result.pencil == game.pencil

  SavedGame {
    ink: game.ink.map(pitch => if pitch is some(degree) { "{degree}" } else { "." }).join(""),
    pencil: game.pencil,
  }
}

// This needs no puzzle, which is slow to set.
pub fn SavedGame.notes_left(self) -> Size { @ink.bytes.count(digit => digit == '.') }

// A save may have been edited by hand, so it's played in a pitch at a time.
pub fn SavedGame.resume(self, puzzle: Puzzle) -> Game {
  claim result.puzzle == puzzle

  // A game that was saved comes back with its ink as it was, and its pencil in the same order.
  claim every earlier: Game {
    if earlier.puzzle == puzzle and @ink.bytes == earlier.ink.map(saved_byte) {
      result.ink == earlier.ink and (@pencil != earlier.pencil or result.pencil == @pencil)
    }
  }

  var game = Game(puzzle)
  if @ink.size != puzzle.song.size { return game }
  for note, digit in @ink.bytes { game.write_ink(note, Degree.of(Int(digit) - Int('0'))) }
  spec inked = game
  for at, stroke in @pencil {
    invariant game.puzzle == puzzle and game.ink == inked.ink
    invariant if is_on_sheet(@pencil, puzzle.sheet, inked.ink) { game.pencil == @pencil[..at] }

    if stroke.note < @ink.size { game.write_pencil(stroke.note, stroke.degree) }
  }

  game
}
