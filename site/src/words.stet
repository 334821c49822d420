// How the page words its notes, marks, mistakes and hints.
import ./clues { Clue }
import ./game
import ./hints { Hint, Refutation }
import ./pencil { Finding }
import ./scale { Degree, Distance, Shape }
import ./sheet { Sheet }
import ./solver { Known, Step, agrees }
import ./voices { Note, beat_of, voice_of }

pub fn note_title(note: Note) -> Text { "{voice_of(note).title}, beat {beat_of(note) + 1}" }

// What's printed between a mark's two notes. A printed pitch needs no words.
pub fn mark_label(mark: Clue) -> Text? {
  match mark.demand {
    :motion(motion) => "{motion.name}"
    :distance(distance) => "{distance_label(distance)}"
    :printed(_) | :rule(_) => none
  }
}

table distance_label(distance: Distance) -> Str {
  1    => "same"
  2    => "2nd"
  3    => "3rd"
  4    => "4th"
  5    => "5th"
  6    => "6th"
  else => "7th"
}

pub fn what_it_could_be(shape: Shape) -> Text {
  if shape == :diamond { return "A diamond is always 7." }
  "{if shape == :oval { "An" } else { "A" }} {shape.name} is {shape.low()} or {shape.high()}."
}

// Says what's wrong with a note being `degree`, as in "5 clashes with the alto's 6".
pub fn objection(clue: Clue, note: Note, degree: Degree, sheet: Sheet, known: [Degree?]) -> Text {
  partner = if note == clue.first { clue.second } else { clue.first }
  other = mention(partner, note, sheet, known)
  side = if note == clue.first { "above" } else { "below" }
  match clue.demand {
    :rule(:no_clash) => "{degree} clashes with {other}"
    :rule(:firm_bass) => "{degree} is a 4th {side} {other}, and the bass has to be firm"
    :rule(:short_leaps) => "{degree} is too long a leap from {other}"
    :rule(:home) => "{degree} doesn't bring the bass home to 1"
    :motion(:stay) => "{degree} doesn't stay level with {other}"
    :motion(motion) => "{degree} isn't a {motion.name} from {other}"
    :distance(1) => "{degree} isn't the same as {other}"
    :distance(distance) => "{degree} isn't a {distance_label(distance)} {side} {other}"
    :printed(_) => "{degree} isn't what's printed"
  }
}

// Names a note as it's seen from another, by its pitch if that's known and otherwise by its shape.
fn mention(note: Note, from: Note, sheet: Sheet, known: [Degree?]) -> Text {
  shape = sheet.shapes[note]
  (what, doubt) = match known[note] {
    some(degree) => ("{degree}", "")
    none => ("{shape.name}", ", whether that's {shape.low()} or {shape.high()}")
  }

  if beat_of(note) == beat_of(from) { return "the {voice_of(note).name}'s {what}{doubt}" }
  "the {what} on beat {beat_of(note) + 1}{doubt}"
}

// Says how a clue is broken, from the side of `near` if that's one of its notes and has a pitch.
pub fn complaint(clue: Clue, near: Note, sheet: Sheet, known: [Degree?]) -> Text {
  note = [near, clue.first, clue.second].first_where(
    note => clue.touches(note) and known[note] is not none
  ) else panic("a broken clue has a pitch at one end")
  degree = known[note] else panic("this note was picked for its pitch")
  "{note_title(note)}: {objection(clue, note, degree, sheet, known)}."
}

// What the card adds to a complaint that the pencil has brought about.
pub fn conclusion(finding: Finding) -> Text {
  match finding {
    :wrong_ink => "Your pencil follows from your ink, so the ink has a mistake."
    :disproved(stroke) => "You supposed {stroke.degree} at {note_title(stroke.note)}. So it's {scale.other_reading(stroke.degree)}."
    :undecided(count) => "You've supposed {count} pitches, so this doesn't show which is wrong."
  }
}

// While the ink is right, the card names the song's own pitch, and never blames the ink.
pub proof fn conclusion_is_true(played: game.Game) {
  require agrees(played.ink, played.puzzle.song)
  claim if played.finding() is some(finding) {
    conclusion(finding) != "Your pencil follows from your ink, so the ink has a mistake."
      and if finding is :disproved(stroke) {
        conclusion(finding).ends_with("So it's {played.puzzle.song[stroke.note]}.")
      }
  }
}

// Says what a mark asks of one of its notes.
pub fn requirement(mark: Clue, note: Note) -> Text {
  partner = if note == mark.first { mark.second } else { mark.first }
  side = if note == mark.first { "above" } else { "below" }
  match mark.demand {
    :motion(:stay) => "It's level with beat {beat_of(partner) + 1}."
    :motion(motion) => "It's a {motion.name} from beat {beat_of(partner) + 1}."
    :distance(1) => "It's the same number as the {voice_of(partner).name}."
    :distance(distance) => "It's a {distance_label(distance)} {side} the {voice_of(partner).name}."
    :printed(degree) => "This one is printed as {degree}."
    :rule(rule) => "{rule.wording}"
  }
}

// Says where to look, without giving the answer away.
pub fn nudge(hint: Hint) -> Text {
  match hint {
    :mistake(_) => "This pitch can't be part of the finished song."
    :direct(step) => "You can settle this note with {clue_title(step.clue)}."
    :refuted(_) => "No one clue settles a note now. Suppose each reading of this one in turn, and see what follows."
  }
}

// A note has two readings, so even words that vary with the wrong one would give the answer away.
// All that they may tell is the kind of hint, and the clue that settles a direct one.
pub proof fn nudge_tells_no_pitch(hint: Hint, other: Hint) {
  require match (hint, other) {
    (:direct(step), :direct(other_step)) => step.clue == other_step.clue
    (:mistake(_), :mistake(_)) | (:refuted(_), :refuted(_)) => true
    else => false
  }

  claim nudge(hint) == nudge(other)
}

fn clue_title(clue: Clue) -> Text {
  if clue.demand is :rule(rule) { return "the rule “{rule.title}”" }
  if mark_label(clue) is some(label) { "its “{label}” mark" } else { "its printed pitch" }
}

// The whole of a hint's reasoning, a sentence at a time.
pub fn reasoning(hint: Hint, sheet: Sheet, known: [Degree?]) -> List<Text> {
  match hint {
    :mistake(_) => [nudge(hint)]
    :direct(step) => ["It's {step.degree}, because {reason_for(step, sheet, known)}."]
    :refuted(found) => story(found, sheet, known)
  }
}

fn reason_for(step: Step, sheet: Sheet, known: [Degree?]) -> Text {
  objection(step.clue, step.note, scale.other_reading(step.degree), sheet, known)
}

fn story(found: Refutation, sheet: Sheet, known: [Degree?]) -> List<Text> {
  var lines: List<Text> = ["Suppose that it's {found.supposed}."]
  var trial: Known = known
  trial[found.note] = found.supposed
  for step in found.steps {
    lines.push(
      "{note_title(step.note)} is then {step.degree}, as {reason_for(step, sheet, trial)}."
    )
    trial[step.note] = step.degree
  }

  last_note = found.steps.last()?.note else found.note
  lines.push("That fails at {complaint(found.broken, last_note, sheet, trial)}")
  lines.push("So it's {found.degree}.")
  lines
}
