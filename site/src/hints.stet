// Finds the next thing that a player could work out. The song is looked at only to find a mistake.
import ./clues { Clue }
import ./game { Game }
import ./reasons { after, is_chain, is_forced, is_hopeless, leads_to, needs_no_other_note }
import ./scale { Degree, shape_of }
import ./sheet { Sheet }
import ./solver { Known, Step, agrees, consult, suppose, survives }
import ./standstill { is_at_rest, is_silent, is_standstill, is_undecided }
import ./voices { Note, beat_of }

// If `note` were `supposed`, each of `steps` would follow, and then `broken` couldn't be kept.
pub data Refutation {
  note: Note,
  supposed: Degree,
  steps: List<Step>,
  broken: Clue,
  degree: Degree,
}

// Whether the supposed reading fails just as the story says, which leaves the note's other one.
spec fn Refutation.holds_up(self, sheet: Sheet, known: [Degree?]) -> Bool {
  @note < known.size == sheet.shapes.size
    and @supposed != @degree
    and shape_of(@supposed) == shape_of(@degree)
    and shape_of(@degree) == sheet.shapes[@note]
    and leads_to(@broken, @steps, sheet, known.with_item_at(@note, some(@supposed)))
}

pub type Hint = mistake(Note) | direct(Step) | refuted(Refutation)

pub fn Hint.note(self) -> Note {
  match self {
    :mistake(note) => note
    :direct(step) => step.note
    :refuted(refutation) => refutation.note
  }
}

// What the hint says to ink, which is nothing if it says to rub a note out.
pub fn Hint.pitch(self) -> Degree? {
  match self {
    :mistake(_) => none
    :direct(step) => step.degree
    :refuted(refutation) => refutation.degree
  }
}

// The clues that the hint rests on.
pub fn Hint.clues(self) -> List<Clue> {
  match self {
    :mistake(_) => []
    :direct(step) => [step.clue]
    :refuted(refutation) => refutation.steps.map(step => step.clue) + [refutation.broken]
  }
}

// Prefers something easy, and near the note that the player is looking at.
pub fn find_hint(game: Game, near: Note) -> Hint? {
  spec song = game.puzzle.song

  // There's a hint for as long as the game isn't won, and it supposes only where that's allowed.
  claim terminates
  claim never panics
  claim (result is none) == game.is_won()
  claim if result is some(:refuted(_)) { game.puzzle.may_suppose }

  claim (result is some(:mistake(_))) == not agrees(game.ink, song)
  claim if result is some(:mistake(note)) {
    game.ink[note] is not none and game.ink[note] != song[note]
  }

  claim if result is some(:direct(step)) {
    game.ink[step.note] is none
      and step.degree == song[step.note]
      and is_forced(step, game.puzzle.sheet, game.ink)
  }

  claim if result is some(:refuted(found)) {
    game.ink[found.note] is none
      and found.degree == song[found.note]
      and found.holds_up(game.puzzle.sheet, game.ink)
  }

  // The page acts on a hint through these two. Doing so rubs out a wrong pitch, or writes a right
  // one.
  claim if result is some(hint) {
    match game.ink[hint.note()] {
      some(degree) => degree != song[hint.note()] and hint.pitch() is none
      none => hint.pitch() == song[hint.note()]
    }
  }

  if find_mistake(game) is some(note) { return :mistake(note) }

  sheet = game.puzzle.sheet
  prove sheet.fits(song) and survives(song, sheet, game.ink)
  if find_step(sheet, game.ink, near) is some(step) { return :direct(step) }
  :refuted(try find_refutation(sheet, game.ink))
}

// Pencil makes no difference to a hint.
pub proof fn hints_see_ink_alone(game: Game, other: Game, near: Note) {
  require identical(game.puzzle, other.puzzle) and game.ink == other.ink
  claim find_hint(game, near) == find_hint(other, near)
}

fn find_mistake(game: Game) -> Note? {
  claim (result is none) == agrees(game.ink, game.puzzle.song)
  claim if result is some(note) {
    game.ink[note] is not none and game.ink[note] != game.puzzle.song[note]
  }

  for note, pitch in game.ink {
    if pitch is not none and pitch != game.puzzle.song[note] { return note }
  }

  none
}

fn find_step(sheet: Sheet, known: [Degree?], near: Note) -> Step? {
  require known.size == sheet.shapes.size
  claim if result is none {
    every clue in sheet.clues {
      is_silent(clue, sheet, known) or is_hopeless(clue, sheet, known)
    }
  }

  claim if result is some(step) {
    is_sound(step.note, step.degree, sheet, known) and is_forced(step, sheet, known)
  }

  var steps = List<Step>()
  for clue in sheet.clues {
    invariant every step in steps {
      is_sound(step.note, step.degree, sheet, known) and is_forced(step, sheet, known)
    }

    if consult(sheet, known, clue) is :settles(step) { steps.push(step) }
  }

  steps.min_by(
    step => (is_unanchored(step.clue, known), (beat_of(step.note) - beat_of(near)).abs())
  )
}

// A step is harder to see when neither of its clue's notes has a pitch yet.
fn is_unanchored(clue: Clue, known: [Degree?]) -> Bool {
  known[clue.first] is none and known[clue.second] is none
}

// Whether an open note is this degree in every song that the sheet could still mean.
spec fn is_sound(note: Note, degree: Degree, sheet: Sheet, known: [Degree?]) -> Bool {
  note < known.size and known[note] is none and every song: List<Degree> {
    if survives(song, sheet, known) { song[note] == degree }
  }
}

fn find_refutation(sheet: Sheet, known: [Degree?]) -> Refutation? {
  require known.size == sheet.shapes.size
  proved require every note, shape in sheet.shapes { shape != :diamond or known[note] is not none }
  claim if result is none and is_at_rest(known, sheet) { is_standstill(known, sheet, true) }
  claim if result is some(found) {
    is_sound(found.note, found.degree, sheet, known) and found.holds_up(sheet, known)
  }

  var all = List<Refutation>()
  for note, shape in sheet.shapes {
    invariant every found in all {
      is_sound(found.note, found.degree, sheet, known) and found.holds_up(sheet, known)
    }

    invariant if all.is_empty() and is_at_rest(known, sheet) {
      every done in 0..note { known[done] is not none or is_undecided(done, sheet, known) }
    }

    if known[note] is not none { continue }
    if refute(sheet, known, note, shape.low(), shape.high()) is some(found) { all.push(found) }
    if refute(sheet, known, note, shape.high(), shape.low()) is some(found) { all.push(found) }
  }

  all.min_by(found => found.steps.size)
}

fn refute(
  sheet: Sheet,
  known: [Degree?],
  note: Note,
  supposed: Degree,
  degree: Degree,
) -> Refutation? {
  trail = suppose(sheet, known, note, supposed)
  broken = try trail.broken
  spec start = known.with_item_at(note, some(supposed))
  steps = steps_behind(broken, trail.steps, proof_only(sheet), proof_only(start))
  Refutation { note, supposed, steps, broken, degree }
}

// Walks back from a broken clue, and leaves out the steps that had no part in breaking it.
fn steps_behind(
  broken: Clue,
  steps: [Step],
  sheet: ProofOnly<Sheet>,
  start: ProofOnly<List<Degree?>>,
) -> List<Step> {
  proved require is_chain(steps, sheet, start) and is_hopeless(broken, sheet, after(start, steps))
  claim leads_to(broken, result, sheet, start)

  var behind = List<Step>()
  for at, step in reverse steps {
    invariant leads_to(broken, behind, sheet, after(start, steps[..at]))

    if broken.touches(step.note) or behind.any(later => later.clue.touches(step.note)) {
      behind.insert(0, step)
    } else {
      proof needs_no_other_note(broken, behind, sheet, after(start, steps[..at]), step)
    }
  }

  behind
}
