// The real choir: four sections of singers in a wooden room, all synthesized with Web Audio.
import browser
import random
import ./choir { Choir }
import ./performance { Tone }
import ./singers { Section, consonant_time, start_section }
import ./square { Spot }
import ./voices { Voice }

const echo_seconds = 1.5
const meters_per_unit = 0.03

// `sides` has a place in the room for each voice, in the order of `Voice.all`.
data Room { context: AudioContext, noise: AudioBuffer, sides: List<PannerNode> }

// A browser allows sound only after a press, so the room is built for the first note.
var built_room: Room? = none
var singing: List<Section> = []
var listener = Spot {}

pub data MeetingHouse {}

pub MeetingHouse is Choir {
  fn sing(self, tones: [Tone]) { begin(tones) }
  fn hush(self) { fade_out() }
  fn stand_at(self, spot: Spot) { place_sides(spot) }
}

fn begin(tones: [Tone]) {
  fade_out()
  if @built_room is none and window.supports("AudioContext") {
    @built_room = build_room(AudioContext())
  }

  room = @built_room else return
  wake(room.context)
  place_sides(@listener)
  zero = room.context.current_time + consonant_time + 0.02
  for voice in Voice.all {
    part = tones.filter(tone => tone.voice == voice)
    last = part.last() else continue
    section = start_section(room.context, room.noise, voice, part, zero)
    section.output.connect(room.sides[Int(voice)])
    for source in section.sources { source.stop(zero + last.start + last.length + 0.5) }
    @singing.push(section)
  }
}

// A phone suspends the sound after a call or a spell in the background. If it won't start again,
// the puzzle still works in silence.
action wake(context: AudioContext) {
  restart if running

  await context.resume() catch _ { return }
}

// A sound that's cut off at once makes a click.
fn fade_out() {
  now = @built_room?.context.current_time else return
  for section in @singing {
    section.output.gain.set_target_at_time(0.0, now, 0.03)
    for source in section.sources { source.stop(now + 0.25) }
  }

  @singing.clear()
}

// Not every browser can move its listener smoothly, so the sides move round the listener instead.
fn place_sides(spot: Spot) {
  @listener = spot
  room = @built_room else return
  for voice in Voice.all {
    (right, behind) = spot.way_to(voice)
    side = room.sides[Int(voice)]
    side.position_x.set_target_at_time(
      F64(right) * meters_per_unit,
      room.context.current_time,
      0.03,
    )
    side.position_z.set_target_at_time(
      F64(behind) * meters_per_unit,
      room.context.current_time,
      0.03,
    )
  }
}

fn build_room(context: AudioContext) -> Room {
  air = GainNode(context, gain: 0.3)
  limiter = DynamicsCompressorNode(context, threshold: -10, knee: 8, ratio: 10)
  walls = ConvolverNode(context, buffer: noise_buffer(context, decay: 6.0))
  air.connect(limiter).connect(context.destination)
  air.connect(walls).connect(GainNode(context, gain: 0.45)).connect(limiter)
  var sides = List<PannerNode>()
  for _ in Voice.all {
    side = PannerNode(context, panning_model: :hrtf, ref_distance: 1.2, position_z: -3)
    side.connect(air)
    sides.push(side)
  }

  Room { context, noise: noise_buffer(context, decay: 0.0), sides }
}

// Noise that dies away is how a room answers a clap, so it serves as the room's echo.
fn noise_buffer(context: AudioContext, decay: F64) -> AudioBuffer {
  length = (context.sample_rate * echo_seconds).to_int_clamped(1, 1_000_000)
  buffer = AudioBuffer(length: length, number_of_channels: 2, sample_rate: context.sample_rate)
  var rng = random.new(1)
  for channel in 0..2 {
    var samples = List<F32>()
    for at in 0..length {
      samples.push(F32((2.0 * rng.float() - 1.0) * (-decay * F64(at) / F64(length)).exp()))
    }

    buffer.copy_to_channel(samples, channel)
  }

  buffer
}
