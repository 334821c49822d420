// Puzzles and games that several tests start from.
import ../clues { Clue }
import ../game { Game }
import ../hints { find_hint }
import ../puzzle { Puzzle }
import ../saved_game { SavedGame }
import ../scale { Degree, shape_of }
import ../setter { set_leaf }
import ../sheet { Sheet }
import ../tune { Number, TuneId }

// Two beats, small enough to work out by hand. The alto's 7 and the treble's last 3 are given.
//
//     treble  2  3
//     alto    7  5
//     tenor   2  1
//     bass    5  1
pub fn amen() -> Puzzle {
  song: List<Degree> = [2, 7, 2, 5, 3, 5, 1, 1]
  marks = [
    Clue { first: 4, second: 4, demand: :printed(3) },
    Clue { first: 0, second: 4, demand: :motion(:step) },
    Clue { first: 2, second: 3, demand: :distance(5) },
  ]
  Puzzle.of(Sheet(song.map(shape_of), marks), song, false) else panic("the sample has one reading")
}

// That puzzle, resumed from a save that has this ink.
pub fn amen_with(ink: Text) -> Game { SavedGame { ink }.resume(amen()) }

// Lesson No. 1 is the first tune that a visitor sees. Its song is written a staff at a time, from
// the treble down.
pub const first_lesson = TuneId { level: :lesson, number: 1 }
pub const morning_hollow: List<Text> = ["32343271", "56111753", "34565221", "12141551"]

// That song with another bass, in which a dot is an open note.
pub fn with_bass(bass: Text) -> List<Text> { morning_hollow[..3] + [bass] }

// A save goes beat by beat. This shares no code with the page's own saving.
pub fn saved_ink(staves: [Text]) -> Text {
  List.filled_by(4 * staves[0].size, note => "{Char(staves[note % 4][note / 4])}").join("")
}

expect saved_ink(morning_hollow) == "35312642315141643151272575251311"

// A tunebook, just as it was saved by the versions that knew nothing of replays.
pub const first_lesson_won = `{"entries":[{"id":{"level":"lesson","number":1},"choices":"`
  + saved_ink(morning_hollow)
  + `","is_won":true}],"is_echoing":true}`

// The ink that's saved of a tune that's won.
pub fn whole_ink(id: TuneId) -> Text { set_leaf(id).puzzle.song.map(degree => "{degree}").join("") }

// An anthem, with hints followed until it first needs supposing.
pub fn standstill(number: Number) -> Game {
  var game = Game(set_leaf(TuneId { level: :anthem, number }).puzzle)
  while find_hint(game, 0) is some(hint) and hint is :direct(_) {
    game.write_ink(hint.note(), hint.pitch())
  }

  game
}
