// The scale drawn as a ring, with the voices of one beat on it. Neighbors on the ring clash, and a
// distance is counted clockwise, so the picture does the player's counting for them.
import math { tau }
import ./heads { Figure }
import ./playback
import ./scale { Degree, distance_up, notes_in_scale }
import ./selection
import ./session
import ./voices { Voice, beat_of, note_at }

const radius = 62.0

pub view Wheel() {
  live beat = playback.sounding else beat_of(selection.place)
  live chord = Voice.all.map(voice => session.pitches[note_at(@beat, voice)])
  live sung = Set.of(@chord.filter_map(pitch => pitch))

  <figure>
    <svg
      viewBox="-148 -98 296 188"
      role="img"
      aria-label="The scale as a ring, with the voices of beat {@beat + 1}"
    >
      <circle class="ring" r={radius}/>
      for low in @sung {
        for high in @sung if low < high { <Link from={low} to={high}/> }
      }
      for degree in 1..=notes_in_scale {
        <Place degree={degree} singers={Voice.all.filter(voice => @chord[Int(voice)] == degree)}/>
      }
    </svg>
    <figcaption>"Beat {@beat + 1}. Neighbors clash. Count up clockwise."</figcaption>
  </figure>
}

// 1 is at the top.
fn position(degree: Degree) -> (F64, F64) {
  angle = tau * F64(degree - 1) / F64(notes_in_scale)
  (radius * angle.sin(), -radius * angle.cos())
}

view Link(from: Degree, to: Degree) {
  (x1, y1) = position(from)
  (x2, y2) = position(to)

  <line class.clash={distance_up(from, to) is 2 | 7} x1={x1} y1={y1} x2={x2} y2={y2}/>
}

view Place(degree: Degree, singers: [Voice]) {
  (x, y) = position(degree)

  <g
    class="place"
    class.silent={singers.is_empty()}
    data-degree={degree}
    transform="translate({x} {y})"
  >
    <g transform="scale(0.85)"><Figure degree={degree}/></g>
    if degree == 1 {
      <text class="names" y="-17" text-anchor="middle">
        {singers.map(voice => "{voice.name}").join(", ")}
      </text>
    } else {
      for row, voice in singers key row {
        <text
          class="names"
          x={if x > 0.0 { 19 } else { -19 }}
          y={12 * row - 6 * singers.size + 10}
          text-anchor={if x > 0.0 { "start" } else { "end" }}
        >
          {voice.name}
        </text>
      }
    }
  </g>
}
