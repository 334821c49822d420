// The card beside the score, which says whatever is most useful now, and gives hints.
import icons { Icon }
import ./finale
import ./hints { Hint }
import ./selection
import ./session
import ./shown_hint
import ./voices { Note }
import ./words {
  complaint, conclusion, note_title, nudge, reasoning, requirement, what_it_could_be,
}

pub view Coach() {
  // The card takes the focus when a button in it goes.
  <section class="coach" aria-label="Singing master" tabindex="-1">
    <div class="advice" role="status"><Advice/></div>
    if not session.game.pencil.is_empty() {
      <div class="pencil-row">
        // A hint takes the place of the sentence that this button is about.
        if shown_hint.hint is none and session.finding is some(:disproved(_)) {
          <button on.click={session.ink_finding()}>"Ink that"</button>
        }

        // Where the row is too narrow for three, these two go below together.
        <div class="pencil-pair">
          <button class="small" on.click={session.ink_pencil()}>"Ink the pencil"</button>
          <button class="small" on.click={session.rub_out_pencil()}>"Rub out the pencil"</button>
        </div>
      </div>
    }
    <div class="hint-row">
      if session.is_won {
        <button class="primary" on.click={finale.enter()}>
          <Icon name={icons.users}/>"Hear it in the square"
        </button>
      } else {
        <HintButtons/>
        <span class="left">"{session.game.notes_left()} to go"</span>
      }
    </div>
  </section>
}

view Advice() {
  if session.is_won {
    <h2>"{session.leaf.tune.name} is whole again"</h2>
    <p>"Every shape has its pitch, and every rule is kept."</p>
  } else if shown_hint.hint is some(hint) {
    <HintAdvice hint={hint}/>
  } else if not session.broken.is_empty() {
    <Complaint/>
  } else if selection.note is some(note) {
    <NoteAdvice note={note}/>
  } else {
    <Welcome/>
  }
}

view Welcome() {
  <h2>"Which note is it?"</h2>
  <p>
    "Each hollow pair is one note, which could be either number. Press the one that fits the rules and the yellow marks. Solid notes without color are given."
  </p>
  if session.pitches.last() == some(none) { <p>"Try starting with the bass's last note."</p> }
}

view NoteAdvice(note: Note) {
  live sheet = session.game.puzzle.sheet

  <h2>{note_title(note)}</h2>
  <p>{what_it_could_be(@sheet.shapes[note])}</p>
  for i, mark in @sheet.marks.filter(mark => mark.touches(note)) key i {
    <p>{requirement(mark, note)}</p>
  }
}

// One mistake can break several clues. The one at the selected note is the likeliest to help.
view Complaint() {
  near = selection.place
  clue = session.broken.min_by(clue => not clue.touches(near)) else return

  <h2 class="wrong">
    if clue.demand is :rule(rule) { {rule.title} } else { "Mind the mark" }
  </h2>
  <p>{complaint(clue, near, session.game.puzzle.sheet, session.pitches)}</p>
  if session.finding is some(finding) { <p class="conclusion">{conclusion(finding)}</p> }
}

view HintAdvice(hint: Hint) {
  <h2>"Hint: {note_title(hint.note())}"</h2>
  if shown_hint.is_explained {
    for i, line in reasoning(hint, session.game.puzzle.sheet, session.game.ink) key i {
      <p>{line}</p>
    }
  } else {
    <p>{nudge(hint)}</p>
  }
}

// One button leads through a hint, so that the focus stays where it is.
view HintButtons() {
  <button class="primary" on.click={shown_hint.advance()}>
    <Icon name={icons.lightbulb}/>
    match shown_hint.hint {
      none => "Hint"
      some(:mistake(_)) => "Rub it out"
      some(_) => if shown_hint.is_explained { "Write it in" } else { "Explain" }
    }
  </button>
  if shown_hint.hint is not none {
    <button class="ghost" on.click={shown_hint.close()}>"Close hint"</button>
  }
}
