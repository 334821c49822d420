// Says what each mark means, and proves that a mark's clue says just that.
import ./clues { Clue }
import ./scale { Degree }
import ./voices { Note, place_in_range, voice_of }

// A mark as the page explains it, with no help from the clues. It's drawn at its first note, and is
// read toward that voice's next beat, which is four notes on, or toward the voice below.
pub spec fn keeps_mark(mark: Clue, song: [Degree]) -> Bool {
  note = mark.first
  match mark.demand {
    :motion(:stay) => note + 4 < song.size and song[note + 4] == song[note]
    :motion(:step) => note + 4 < song.size and places_moved(song, note, note + 4) == 1
    :motion(:leap) => note + 4 < song.size and places_moved(song, note, note + 4) > 1
    :distance(count) =>
      note + 1 < song.size and note % 4 != 3 and song[note] == counted_up(song[note + 1], count)
    :printed(degree) => note < song.size and song[note] == degree
    :rule(_) => false
  }
}

// How many lines and spaces a voice moves by between two of its notes.
pub spec fn places_moved(song: [Degree], from: Int, to: Int) -> Int {
  require 0 <= from < song.size and 0 <= to < song.size

  voice = voice_of(from)
  (place_in_range(voice, song[to]) - place_in_range(voice, song[from])).abs()
}

// Where a count up from a number ends, if it includes both ends and goes on from 7 to 1.
spec fn counted_up(from: Degree, count: Int) -> Int { (from + count - 2) % 7 + 1 }

pub proof fn clue_is_the_mark(mark: Clue, song: [Degree]) {
  require mark.is_mark() and mark.is_in_place(song.size)
  claim mark.holds_in(song) == keeps_mark(mark, song)
}
