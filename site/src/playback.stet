// Has the choir sing, and follows along so that the page can show which beat is sounding.
// `pitches` is always what's on the page, ink and pencil together.
import ./choir { Choir }
import ./performance { Slot, full_singing, one_chord, tones, whole_tune }
import ./scale { Degree }
import ./tune { Tune }

// How long the choir takes to draw breath before its first beat.
const lead_in = 100ms

pub var current: Slot? = none
var is_whole_tune = false

pub live sounding = @current?.beat
pub live is_singing_tune = perform.running and @is_whole_tune

pub fn sing_chord(tune: Tune, pitches: [Degree?], beat: Size) {
  start(tune, pitches, one_chord(beat))
}

pub fn sing_tune(tune: Tune, pitches: [Degree?]) {
  start(tune, pitches, whole_tune(tune.time, tune.lines))
}

pub fn sing_in_full(tune: Tune, pitches: [Degree?]) {
  start(tune, pitches, full_singing(tune.time, tune.lines))
}

pub fn stop() {
  perform.stop()
  Choir.hush()
  @current = none
}

fn start(tune: Tune, pitches: [Degree?], slots: [Slot]) {
  Choir.sing(tones(tune.key, pitches, slots))
  @is_whole_tune = slots.size > 1
  perform(slots)
}

// Each wait is to a deadline, so that late timers don't add up and fall behind the sound.
action perform(slots: List<Slot>) {
  restart if running

  var deadline = Clock.monotonic() + lead_in
  for slot in slots {
    @current = slot
    deadline = deadline + slot.length + slot.breath
    await sleep(max(0s, deadline - Clock.monotonic()))
  }

  @current = none
}
