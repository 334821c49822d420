// The reward for a win: the song, sung from the four sides of a square.
import icons { Icon }
import widgets/dialog
import ./finale
import ./heads { Figure }
import ./playback
import ./session
import ./square_view { Square }
import ./voices { Voice, note_at }

pub view FinaleDialog() {
  <dialog.Dialog class="finale dark" aria-label="The hollow square" on.close={finale.leave()}>
    <div class="room"><Square/></div>
    <div class="program">
      <div class="words">
        <hgroup>
          <p>"You've recovered {session.leaf.id.level.title} No. {session.leaf.id.number}"</p>
          <h2>{session.leaf.tune.name}</h2>
        </hgroup>
        <SungLine/>
        <p class="whereabouts" role="status">{whereabouts()}</p>
        <p class="muted">"Drag yourself toward a side to hear its part. Headphones help."</p>
      </div>
      <Buttons/>
    </div>
  </dialog.Dialog>
}

table plural(voice: Voice) -> Str {
  :treble => "trebles"
  :alto   => "altos"
  :tenor  => "tenors, who have the melody"
  :bass   => "basses"
}

fn whereabouts() -> Text {
  side = finale.listener.nearest_side() else return "You're in the middle, where the leader stands."
  "You're standing by the {plural(side)}."
}

view Buttons() {
  <div class="row">
    <button on.click={if playback.is_singing_tune { playback.stop() } else { finale.sing() }}>
      <Icon name={if playback.is_singing_tune { icons.circle_stop } else { icons.circle_play }}/>
      if playback.is_singing_tune { "Hush" } else { "Sing" }
    </button>
    if session.leaf.id.turned(1) is not none {
      <button class="primary" on.click={session.turn_page(1)}>"Turn the page"</button>
    }
    <button class="ghost" on.click={finale.leave()}>"Close"</button>
  </div>
}

// The line of the song that's being sung, as a tunebook would print it.
view SungLine() {
  (first, end) = session.leaf.tune.line_around(playback.sounding else 0)
  spacing = 320.0 / F64(end - first)

  <svg class="sung-line" viewBox="0 0 320 232" role="img" aria-label="Beats {first + 1} to {end}">
    if playback.sounding is some(beat) {
      <rect class="playhead" x={F64(beat - first) * spacing} width={spacing} height="232" rx="5"/>
    }
    for row, voice in Voice.all key row {
      <g data-voice={voice.name} transform="translate(0 {row * 58 + 9})">
        <path class="staff" d="M0 0H320M0 10H320M0 20H320M0 30H320M0 40H320"/>
        for beat in first..end {
          degree = session.game.ink[note_at(beat, voice)] else continue
          <g transform="translate({(F64(beat - first) + 0.5) * spacing} {35 - 5 * voice.rung(degree)}) scale(0.62)">
            <Figure degree={degree}/>
          </g>
        }
      </g>
    }
  </svg>
}
