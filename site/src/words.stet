// How the page words its notes and marks.
import ./clues { Clue }
import ./scale { Distance }
import ./voices { Note, beat_of, voice_of }

pub fn note_title(note: Note) -> Text { "{voice_of(note).title}, beat {beat_of(note) + 1}" }

pub table distance_label(distance: Distance) -> Str {
  1    => "same"
  2    => "2nd"
  3    => "3rd"
  4    => "4th"
  5    => "5th"
  6    => "6th"
  else => "7th"
}
