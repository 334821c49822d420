// The singers on their benches, and the listener who can walk about between them.
import ./finale
import ./heads { Figure }
import ./playback
import ./scale { Degree, shape_of }
import ./session
import ./square { seat, spot_near }
import ./voices { Voice, note_at }

// The drawing runs this far each way from the middle of the square, in the units of a Spot.
const edge = 165.0

const pace = 15

// A person seen from above, with their arms held out down the drawing.
const shoulders = "M-10 9 V0 Q-10 -6 -3 -6 H3 Q10 -6 10 0 V9 Q8 11 6.5 9 V3 H-6.5 V9 Q-8 11 -10 9 Z"

pub view Square() {
  var is_walking = false

  fn walk_to(event: PointerEvent) {
    x = (2.0 * event.x / event.width - 1.0) * edge
    y = (2.0 * event.y / event.height - 1.0) * edge
    finale.stand_at(spot_near(x.round().to_int() else return, y.round().to_int() else return))
  }

  <svg
    class="square"
    viewBox="-{edge} -{edge} {2.0 * edge} {2.0 * edge}"
    role="application"
    aria-label="The square. The arrow keys walk you about."
    tabindex="0"
    autofocus
    on.keydown={walk_by_key(event)}
    on.pointerdown={
      @is_walking = true
      walk_to(event)
    }
    on.pointermove={if @is_walking { walk_to(event) }}
    on.pointerup={@is_walking = false}
    on.pointercancel={@is_walking = false}
  >
    <rect class="floor" x="-84" y="-84" width="168" height="168" rx="6"/>
    for voice in Voice.all { <Side voice={voice}/> }
    <g class="listener" transform="translate({finale.listener.x} {finale.listener.y})">
      <circle class="halo" r="15"/>
      <path d={shoulders} transform="rotate(180)"/>
      <circle r="5" cy="0.5"/>
      <text y="18">"you"</text>
    </g>
  </svg>
}

fn walk_by_key(event: KeyEvent) {
  (right, back) = match event.key {
    "ArrowLeft" => (-pace, 0)
    "ArrowRight" => (pace, 0)
    "ArrowUp" => (0, -pace)
    "ArrowDown" => (0, pace)
    else => return
  }

  event.prevent_default()
  finale.stand_at(spot_near(finale.listener.x + right, finale.listener.y + back))
}

fn now_singing(voice: Voice) -> Degree? {
  slot = try playback.current
  if slot.voices.has(voice) { session.game.ink[note_at(slot.beat, voice)] } else { none }
}

// Each side is drawn as if it were at the top, and then turned by this many degrees.
table turn(voice: Voice) -> Int {
  :tenor  => 0
  :bass   => 90
  :alto   => 180
  :treble => 270
}

view Side(voice: Voice) {
  live degree = now_singing(voice)

  (x, y) = seat(voice)

  <g class="side" data-voice={voice.name} data-shape={@degree.map(degree => shape_of(degree).name)}>
    <g transform="rotate({turn(voice)})">
      if @degree is not none { <Ripples key={playback.current}/> }
      <Bench y={-102} places={[-68, -44, 44, 68]}/>
      <Bench y={-128} places={[-84, -60, -36, 36, 60, 84]}/>
      <text
        class="name"
        transform="translate(0 -153) rotate({if voice == :alto { 180 } else { 0 }})"
      >
        {voice.title}
      </text>
    </g>
    <g class="sung" transform="translate({F64(x) * 1.14} {F64(y) * 1.14})">
      <circle r="23"/>
      if @degree is some(degree) {
        <g transform="translate(0 -5) scale(0.85)"><Figure degree={degree}/></g>
        <text class="syllable" y="17">{shape_of(degree).syllable}</text>
      }
    </g>
  </g>
}

view Ripples() {
  for wave in 0..3 {
    <path class="ripple" d="M-46 -92 Q0 -70 46 -92" style.animation-delay="{wave * 130}ms"/>
  }
}

view Bench(y: Int, places: [Int]) {
  <rect class="bench" x={places[0] - 13} y={y - 9} width={26 - 2 * places[0]} height="13" rx="2"/>
  for x in places {
    <g class="singer" transform="translate({x} {y})">
      <path class="tunebook" d="M-8 7.5 L0 6.5 L8 7.5 V14 L0 13 L-8 14 Z"/>
      <path class="coat" d={shoulders}/>
      <circle r="4.6" cy="-0.5"/>
    </g>
  }
}
