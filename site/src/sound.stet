// What the player hears of the open tune while working on it.
import ./playback
import ./saving
import ./session

// Whether the choir answers each pitch that's pressed with its chord.
pub live is_echoing = saving.book.value.is_echoing

pub fn hear_chord(beat: Size) {
  playback.sing_chord(session.leaf.tune, session.pitches, beat)
}

pub fn toggle_singing() {
  if playback.is_singing_tune { return playback.stop() }
  playback.sing_tune(session.leaf.tune, session.pitches)
}
