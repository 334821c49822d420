// The whole tune in miniature, for finding the way round one that's wider than the screen.
import ./selection
import ./session
import ./voices { Note, Voice, beat_of, note_at }

pub view Overview() {
  <nav class="overview" class.long={session.leaf.id.level == :anthem} aria-label="The whole tune">
    for beat in 0..session.beats {
      <button
        class="plain"
        class.here={selection.note.map(note => beat_of(note)) == beat}
        aria-label="Go to beat {beat + 1}"
        tabindex="-1"
        on.click={selection.show(first_to_see(beat))}
      >
        for voice in Voice.all {
          note = note_at(beat, voice)
          <i data-state={state_of(note).name} class.penciled={session.is_penciled(note)}></i>
        }
      </button>
    }
  </nav>
}

// These are in the order that they need the player's attention.
type State = broken | open | penciled | inked

fn state_of(note: Note) -> State {
  if session.broken.any(clue => clue.touches(note)) { return :broken }
  if session.is_penciled(note) { return :penciled }
  if session.game.ink[note] is none { :open } else { :inked }
}

fn first_to_see(beat: Size) -> Note {
  voice = Voice.all.min_by(voice => Int(state_of(note_at(beat, voice)))) else :treble
  note_at(beat, voice)
}
