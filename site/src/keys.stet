// Playing from the keyboard.
import widgets/shortcuts { Command }
import ./scale { Degree }
import ./selection
import ./session
import ./shown_hint
import ./sound
import ./voices { Note, beat_of, voice_of, voices_in_choir }
import ./writing

pub type Shortcut = erase | hear_chord | pencil | sing | hint | undo | redo

pub const commands: List<Command<Shortcut>> = [
  Command { id: :erase, label: "Rub out the selected note", keys: "backspace" },
  Command { id: :hear_chord, label: "Hear its chord", keys: "c" },
  Command { id: :pencil, label: "Turn Pencil on or off", keys: "p" },
  Command { id: :sing, label: "Sing the tune so far, or stop", keys: "s" },
  Command { id: :hint, label: "Get a hint, or more of one", keys: "h" },
  Command { id: :undo, label: "Undo", keys: "mod+z" },
  Command { id: :redo, label: "Redo", keys: "mod+shift+z" },
]

var listener = shortcuts.Listener()

// These keys work wherever the focus is.
pub fn handle(event: KeyEvent) {
  if @listener.press(event, commands) is some(shortcut) {
    // A held H would otherwise run through hint after hint, and give the song away.
    if not event.repeat or shortcut is :undo | :redo { run(shortcut) }
    return
  }

  if has_modifier(event) or event.repeat { return }
  if event.key == "Delete" { return run(:erase) }
  degree = Degree.of(event.key.to_int() else return) else return
  writing.write(note_in_hand() else return, degree)
}

// The note that has the focus, or else the selected one. The focus doesn't select, since a click
// brings it first, and would then count as the second press that rubs a pitch out.
fn note_in_hand() -> Note? {
  focused = Window.find(".reading", "data-note").first_where(((_, has_focus)) => has_focus)
  (note, _) = focused else return selection.note
  Note.of(try note.to_int())
}

fn run(shortcut: Shortcut) {
  match shortcut {
    :erase => writing.write(note_in_hand() else return, none)
    :hear_chord => sound.hear_chord(beat_of(note_in_hand() else return))
    :pencil => writing.toggle_pencil()
    :sing => sound.toggle_singing()
    :hint => {
      shown_hint.advance()

      // A hint sees ink alone, so pencil doesn't draw its focus.
      go_to(selection.note else return, session.game.ink)
    }
    :undo => session.step_back()
    :redo => session.step_forward()
  }
}

// The arrows work only within the score, so that elsewhere they still scroll the page.
pub fn move(event: KeyEvent) {
  if has_modifier(event) { return }

  note = selection.place
  target = match event.key {
    "ArrowLeft" => note - voices_in_choir
    "ArrowRight" => note + voices_in_choir
    "ArrowUp" => if voice_of(note) == :treble { note } else { note - 1 }
    "ArrowDown" => if voice_of(note) == :bass { note } else { note + 1 }
    else => return
  }

  event.prevent_default()
  go_to(if 0 <= target < session.game.ink.size { target } else { note }, session.pitches)
}

fn go_to(note: Note, pitches: [Degree?]) {
  selection.show(note)
  degree = pitches[note] else session.game.puzzle.sheet.shapes[note].low()
  Window.focus("reading-{note}-{degree}")
}

fn has_modifier(event: KeyEvent) -> Bool { event.ctrl or event.meta or event.alt }
