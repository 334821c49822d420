import ../clues { Clue }
import ../game { Game }
import ../puzzle { Puzzle }
import ../saved_game { SavedGame }
import ../scale { Degree, shape_of }
import ../sheet { Sheet }

// Two beats, small enough to work out by hand. The alto's 7 and the treble's last 3 are given.
//
//     treble  2  3
//     alto    7  5
//     tenor   2  1
//     bass    5  1
pub fn amen() -> Puzzle {
  song: List<Degree> = [2, 7, 2, 5, 3, 5, 1, 1]
  marks = [
    Clue { first: 4, second: 4, demand: :printed(3) },
    Clue { first: 0, second: 4, demand: :motion(:step) },
    Clue { first: 2, second: 3, demand: :distance(5) },
  ]
  Puzzle.of(Sheet(song.map(shape_of), marks), song, false) else panic("the sample has one reading")
}

// That puzzle, resumed from a save that has this ink.
pub fn amen_with(ink: Text) -> Game { SavedGame { ink }.resume(amen()) }
