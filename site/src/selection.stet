// Which note of the open tune is selected.
import ./voices { Note }

pub var note: Note? = none

// The player's place in the score, which is its first note until one is selected. Tab, the arrows,
// hints and the wheel start from here. Nothing is written or rubbed out just for being here.
pub live place: Note = @note else 0

pub fn select(target: Note) { @note = target }

pub fn clear() { @note = none }

// Selects a note and scrolls to it. A press doesn't use this, since a score that moved under the
// pointer would turn a double click into a press on another note.
pub fn show(target: Note) {
  select(target)
  Window.scroll_into_view("note-{target}")
}
