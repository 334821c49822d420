// The puzzle itself: four staves, with each note's readings and the marks between them.
import browser
import icons { Icon }
import ./clues { Clue }
import ./finale
import ./game { is_given }
import ./heads { Head }
import ./keys
import ./playback
import ./scale { Degree }
import ./selection
import ./session
import ./shown_hint
import ./sound
import ./voices { Note, Voice, beat_of, note_at, voice_of }
import ./words { mark_label, note_title }
import ./writing

pub view Score() {
  task follow_the_singing {
    run while playback.is_singing_tune and not finale.is_open
    restart on playback.sounding

    if playback.sounding is some(beat) { slide_to(beat) }
  }

  <div
    class="scroller"
    id="scroller"
    role="application"
    aria-label="The score. The arrow keys move between notes."
    tabindex="-1"
    on.keydown={keys.move(event)}
  >
    <div class="score" class.won={session.is_won} style.--beats={session.beats}>
      <div class="line beats">
        <span class="margin">"Beat"</span>
        for beat in 0..session.beats { <BeatButton beat={beat}/> }
      </div>
      for voice in Voice.all { <Staff voice={voice}/> }
    </div>
  </div>
}

// Scrolls the score sideways, just far enough to show a beat clear of its scroll padding.
// `scroll_into_view` would also pull the page up to the beats' numbers.
fn slide_to(beat: Size) {
  scroller = document.get_element_by_id("scroller") else return
  number = (document.get_element_by_id("beat-{beat}") else return).get_bounding_client_rect()
  frame = scroller.get_bounding_client_rect()
  at_least = number.right - frame.right + pixels(scroller, "scroll-padding-right")
  at_most = number.left - frame.left - pixels(scroller, "scroll-padding-left")
  scroller.scroll_by(left: min(max(0.0, at_least), at_most))
}

fn pixels(element: HTMLElement, property: Str) -> F64 {
  length = window.get_computed_style(element).get_property_value(property)
  length.strip_suffix("px")?.to_float() else panic("score.css gives this as a length")
}

view BeatButton(beat: Size) {
  <button
    class="ghost small"
    id="beat-{beat}"
    tabindex={if beat_of(selection.place) == beat { 0 } else { -1 }}
    class.sounding={playback.sounding == beat}
    aria-label="Hear beat {beat + 1}"
    disabled={Voice.all.all(voice => session.pitches[note_at(beat, voice)] is none)}
    on.click={sound.hear_chord(beat)}
  >
    <Icon name={icons.volume_1}/>
    "{beat + 1}"
  </button>
}

view Staff(voice: Voice) {
  <div class="line staff" role="group" aria-label={voice.title}>
    <span class="margin" aria-hidden="true">{voice.title}</span>
    <svg
      class="thread"
      viewBox="0 0 {session.beats} 100"
      preserveAspectRatio="none"
      aria-hidden="true"
    >
      for beat in 1..session.beats {
        from = session.pitches[note_at(beat - 1, voice)] else continue
        to = session.pitches[note_at(beat, voice)] else continue
        <line
          class.penciled={[beat - 1, beat].any(end => session.is_penciled(note_at(end, voice)))}
          x1={F64(beat) - 0.5}
          y1={depth(voice, from)}
          x2={F64(beat) + 0.5}
          y2={depth(voice, to)}
        />
      }
    </svg>
    for beat in 0..session.beats { <Cell note={note_at(beat, voice)}/> }
  </div>
}

// How far down its staff a pitch is drawn, as a percentage. The bottom note is in the first space.
fn depth(voice: Voice, degree: Degree) -> F64 { F64(7 - voice.rung(degree)) * 12.5 }

// What a screen reader hears after the pitch that's showing.
table remark_on(is_fixed: Bool, is_penciled: Bool, is_supposed: Bool) -> Str {
  true | _    | _    => ", given"
  _    | true | true => ", in pencil, supposed"
  _    | true | _    => ", in pencil"
  _    | _    | _    => ""
}

view Cell(note: Note) {
  live sheet = session.game.puzzle.sheet
  live pitch = session.pitches[note]
  live is_fixed = is_given(@sheet, note)
  live is_penciled = session.is_penciled(note)
  live is_supposed = session.supposed.any(stroke => stroke.note == note)
  live remark = remark_on(@is_fixed, @is_penciled, @is_supposed)

  <div
    class="cell"
    id="note-{note}"
    role="presentation"
    class.selected={selection.note == note}
    class.sounding={playback.sounding == beat_of(note)}
    class.settled={@pitch is not none}
    class.given={@is_fixed}
    class.penciled={@is_penciled}
    class.broken={session.broken.any(clue => clue.touches(note))}
    class.hinted={shown_hint.hint?.note() == note}
    class.cited={shown_hint.clues.any(clue => clue.touches(note))}
    class.line-end={session.leaf.tune.ends_line(beat_of(note))}
    on.click={selection.select(note)}
  >
    for degree in @sheet.shapes[note].readings() if @pitch == degree or not @is_fixed {
      <button
        class="plain reading"
        id="reading-{note}-{degree}"
        data-note={note}
        tabindex={if selection.place == note { 0 } else { -1 }}
        aria-label="{note_title(note)}: {degree}{if @pitch == degree { @remark } else { "" }}"
        aria-pressed={@pitch == degree}
        style.top="{depth(voice_of(note), degree)}%"
        on.click={
          if event.touch { writing.touch(note, degree) } else { writing.press(note, degree) }
        }
      >
        <Head degree={degree}/>
        if @is_supposed and @pitch == degree { <span class="query">"?"</span> }
      </button>
    }
    for i, mark in @sheet.marks.filter(mark => mark.first == note) key i { <Mark mark={mark}/> }
  </div>
}

view Mark(mark: Clue) {
  label = mark_label(mark) else return
  is_kept = mark.is_kept_by(session.pitches)

  <span
    class="mark {if mark.demand is :motion(_) { "motion" } else { "distance" }}"
    class.kept={is_kept == true}
    class.unkept={is_kept == false}
  >
    {label}
  </span>
}
