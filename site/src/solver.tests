import ./puzzle { Puzzle }
import ./scale { Shape, shape_of }

fn sheet_of(song: [Degree], marks: [Clue]) -> Sheet { Sheet(song.map(shape_of), marks) }

// Every song that the sheet could mean, found by trying them all.
fn all_readings(sheet: Sheet) -> List<List<Degree>> {
  var songs: List<List<Degree>> = [[]]
  for shape in sheet.shapes {
    songs = songs.flat_map(song => shape.readings().map(degree => song + [degree]))
  }

  songs.filter(song => sheet.fits(song))
}

test "the last chord follows from the bass coming home" {
  // The rectangle over a 1 could be 3 or 6, but 6 would clash with the alto's 5.
  expect solve(sheet_of([3, 5, 1, 1], []), false) == [3, 5, 1, 1]
}

test "a note stays open while two readings survive, and a mark settles it" {
  song: List<Degree> = [3, 1, 1, 1]
  third = Clue { first: 0, second: 1, demand: :distance(3) }
  expect solve(sheet_of(song, []), true) == [none, 1, 1, 1]
  expect Puzzle.of(sheet_of(song, []), song, true) is none
  expect Puzzle.of(sheet_of(song, [third]), song, false) is not none
}

test "a song that breaks a rule or a mark makes no puzzle" {
  expect Puzzle.of(sheet_of([6, 5, 1, 1], []), [6, 5, 1, 1], true) is none
  sixth = Clue { first: 0, second: 1, demand: :distance(6) }
  expect Puzzle.of(sheet_of([3, 1, 1, 1], [sixth]), [3, 1, 1, 1], true) is none
}

test "supposing settles just the notes on which all readings agree" (
  shapes: [Shape; 4],
  last: [Shape; 3],
) {
  sheet = Sheet(shapes[..] + last[..] + [Shape.triangle], [])
  songs = all_readings(sheet)
  first = songs.first() else return
  for note, degree in solve(sheet, true) {
    is_agreed = songs.all(song => song[note] == first[note])
    expect degree == if is_agreed { some(first[note]) } else { none }
  }
}
