// What a press, a touch or a key does to a note, with Pencil on or off.
import ./scale { Degree }
import ./selection
import ./session
import ./sound
import ./voices { Note, beat_of }

pub var is_pencil_on = false

pub fn toggle_pencil() { @is_pencil_on = not @is_pencil_on }

pub fn turn_pencil_off() { @is_pencil_on = false }

// A first press on a written pitch only selects it, so that looking at a note never erases it. With
// Pencil off, a penciled pitch counts as unwritten, and any press inks it.
pub fn press(note: Note, degree: Degree) {
  written = if @is_pencil_on { session.pitches[note] } else { session.game.ink[note] }
  is_second_press = selection.note == note and written == degree
  write(note, if is_second_press { none } else { degree })
}

// A settled note hides its other reading until it's selected or hovered over. A finger can't hover,
// so a first touch that lands on the hidden one only selects the note.
pub fn touch(note: Note, degree: Degree) {
  is_hidden =
    selection.note != note and session.pitches[note] is some(showing) and showing != degree
  if is_hidden { attend_to(note) } else { press(note, degree) }
}

// A pitch of none rubs the note out.
pub fn write(note: Note, pitch: Degree?) {
  if @is_pencil_on { session.write_pencil(note, pitch) } else { session.write_ink(note, pitch) }
  attend_to(note)
}

// Selects a note, and sings its chord if it has a pitch.
pub fn attend_to(note: Note) {
  selection.select(note)
  if sound.is_echoing and session.pitches[note] is not none { sound.hear_chord(beat_of(note)) }
}
