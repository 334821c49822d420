// Works out notes as a player would, from the sheet alone. It never sees the composer's song.
import ./clues { Clue }
import ./reasons { after, could_be, is_chain, is_forced, is_hopeless }
import ./scale { Degree }
import ./sheet { Sheet }
import ./standstill { extends, is_at_rest, is_silent, is_standstill, is_tenable, is_well_shaped }
import ./voices { Note }

// What's known of a song so far. A note that's still open is none.
pub type Known = List<Degree?>

// A note is settled because its other reading would break `clue`.
pub data Step { note: Note, degree: Degree, clue: Clue }

pub type Verdict = silent | settles(Step) | broken

// The steps that followed from something, and the clue that they ended by breaking, if any.
pub data Trail { steps: List<Step>, broken: Clue? }

pub spec fn agrees(known: [Degree?], song: [Degree]) -> Bool {
  known.size == song.size
    and every note in 0..song.size { known[note] is none or known[note] == song[note] }
}

// Whether the sheet could still mean this song, given what's known.
pub spec fn survives(song: [Degree], sheet: Sheet, known: [Degree?]) -> Bool {
  sheet.has_shapes_of(song) and sheet.clues.all(clue => clue.holds_in(song)) and agrees(known, song)
}

// What the shapes say by themselves, which is that each diamond is a 7.
pub fn diamonds(sheet: Sheet) -> Known {
  claim result.size == sheet.shapes.size
  claim every song: List<Degree> {
    if sheet.has_shapes_of(song) { agrees(result, song) }
  }

  sheet.shapes.map(shape => if shape == :diamond { some(shape.low()) } else { none })
}

// A note's low and high readings. They're the same once it's known.
fn options(sheet: Sheet, known: [Degree?], note: Note) -> (Degree, Degree) {
  if known[note] is some(degree) { return (degree, degree) }
  (sheet.shapes[note].low(), sheet.shapes[note].high())
}

// Tries one clue on each pair of readings that its notes have left.
pub fn consult(sheet: Sheet, known: [Degree?], clue: Clue) -> Verdict {
  require known.size == sheet.shapes.size
  proved require sheet.clues.has(clue)
  claim if result is :settles(step) { step.clue == clue and is_forced(step, sheet, known) }
  claim (result is :broken) == is_hopeless(clue, sheet, known)
  claim (result is :silent) == is_silent(clue, sheet, known)
  claim every rest: List<Degree?> {
    if is_at_rest(rest, sheet) and extends(rest, known) {
      result is not :broken and if result is :settles(step) { rest[step.note] == step.degree }
    }
  }

  claim every song: List<Degree> {
    if survives(song, sheet, known) {
      result is not :broken and if result is :settles(step) { song[step.note] == step.degree }
    }
  }

  (first_low, first_high) = options(sheet, known, clue.first)
  (second_low, second_high) = options(sheet, known, clue.second)
  both_low = clue.allows(first_low, second_low)
  low_high = clue.allows(first_low, second_high)
  high_low = clue.allows(first_high, second_low)
  both_high = clue.allows(first_high, second_high)

  if not (both_low or low_high or high_low or both_high) { return :broken }
  if not (high_low or both_high) {
    return :settles(Step { note: clue.first, degree: first_low, clue })
  }

  if not (both_low or low_high) {
    return :settles(Step { note: clue.first, degree: first_high, clue })
  }

  if not (low_high or both_high) {
    return :settles(Step { note: clue.second, degree: second_low, clue })
  }

  if not (both_low or high_low) {
    return :settles(Step { note: clue.second, degree: second_high, clue })
  }

  :silent
}

// Whether each clue that has something to say is on a note that's still waiting in the queue.
spec fn is_watched(sheet: Sheet, known: [Degree?], queue: [Note], next: Size) -> Bool {
  every clue in sheet.clues {
    is_silent(clue, sheet, known) or any later in next..queue.size { clue.touches(queue[later]) }
  }
}

// Takes every step that follows from the clues on the notes in `queue`, the nearest first.
pub fn follow(sheet: Sheet, edit known: Known, take queue: List<Note>) -> Trail {
  require known.size == sheet.shapes.size
  claim known.size == sheet.shapes.size and extends(known, old known)
  claim if is_well_shaped(old known, sheet) { is_well_shaped(known, sheet) }

  // The trail tells just what it did, and why.
  claim is_chain(result.steps, sheet, old known) and known == after(old known, result.steps)
  claim if result.broken is some(clue) { is_hopeless(clue, sheet, known) }

  // It never gets past a point where the clues are at rest.
  claim every rest: List<Degree?> {
    if is_at_rest(rest, sheet) and extends(rest, old known) {
      result.broken is none and extends(rest, known)
    }
  }

  // It misses nothing, so long as it's told of each note that has changed.
  spec is_told = is_watched(sheet, old known, old queue, 0)
  claim if is_told and result.broken is none {
    every clue in sheet.clues { is_silent(clue, sheet, known) }
  }

  claim every song: List<Degree> {
    if survives(song, sheet, old known) { result.broken is none and agrees(known, song) }
  }

  var steps = List<Step>(), next = 0
  while next < queue.size {
    // A note joins the queue only when it stops being open.
    decreases known.count(degree => degree is none) + queue.size - next

    // This is why, once the queue is used up, no clue has anything left to say.
    invariant if is_told { is_watched(sheet, known, queue, next) }

    note = queue[next]
    next += 1
    spec work = known.count(degree => degree is none) + queue.size
    for at, clue in sheet.clues {
      invariant is_chain(steps, sheet, old known) and known == after(old known, steps)
      invariant known.count(degree => degree is none) + queue.size == work
      invariant if is_told {
        every index, other in sheet.clues {
          is_silent(other, sheet, known)
            or (index >= at and other.touches(note))
            or any later in next..queue.size { other.touches(queue[later]) }
        }
      }

      if not clue.touches(note) { continue }
      match consult(sheet, known, clue) {
        :silent => {}
        :broken => return Trail { steps, broken: clue }
        :settles(step) => {
          known[step.note] = step.degree
          queue.push(step.note)
          steps.push(step)
        }
      }
    }
  }

  Trail { steps, broken: none }
}

// What would follow if a note were this degree.
pub fn suppose(sheet: Sheet, known: [Degree?], note: Note, degree: Degree) -> Trail {
  require note < known.size == sheet.shapes.size
  spec start = known.with_item_at(note, some(degree))
  claim is_chain(result.steps, sheet, start)
  claim if result.broken is some(clue) { is_hopeless(clue, sheet, after(start, result.steps)) }
  claim if is_tenable(note, degree, sheet, known) { result.broken is none }
  claim if is_at_rest(known, sheet)
      and could_be(note, degree, sheet, known)
      and result.broken is none {
    is_tenable(note, degree, sheet, known)
  }

  claim every song: List<Degree> {
    if survives(song, sheet, known) and song[note] == degree { result.broken is none }
  }

  var trial: Known = known
  trial[note] = degree
  follow(sheet, edit trial, [note])
}

// Finds an open note that has a reading which leads to a broken clue, and returns its other
// reading.
fn settle_by_supposing(sheet: Sheet, known: [Degree?]) -> (Note, Degree)? {
  require known.size == sheet.shapes.size
  claim if result is some((note, degree)) {
    note < known.size and every song: List<Degree> {
      if survives(song, sheet, known) { song[note] == degree }
    }
  }

  claim if result is some((note, degree)) {
    every stuck: List<Degree?> {
      if is_standstill(stuck, sheet, true) and extends(stuck, known) { stuck[note] == degree }
    }
  }

  for note, shape in sheet.shapes {
    if known[note] is not none { continue }
    if suppose(sheet, known, note, shape.low()).broken is not none { return (note, shape.high()) }
    if suppose(sheet, known, note, shape.high()).broken is not none { return (note, shape.low()) }
  }

  none
}

// Works out as much as it can. Without `may_suppose`, each step uses just one clue.
pub fn solve(sheet: Sheet, may_suppose: Bool) -> Known {
  claim result.size == sheet.shapes.size
  claim every song: List<Degree> {
    if sheet.reads_as(song) { agrees(result, song) }
  }

  // It settles no note that a player could be stuck on.
  claim every stuck: List<Degree?> {
    if is_standstill(stuck, sheet, may_suppose) { extends(stuck, result) }
  }

  var known = diamonds(sheet)
  _ = follow(sheet, edit known, List.filled_by(known.size, note => note))
  while may_suppose {
    invariant every song: List<Degree> {
      if sheet.fits(song) { survives(song, sheet, known) }
    }

    invariant every stuck: List<Degree?> {
      if is_standstill(stuck, sheet, may_suppose) { extends(stuck, known) }
    }

    (note, degree) = settle_by_supposing(sheet, known) else break
    known[note] = degree
    _ = follow(sheet, edit known, [note])
  }

  known
}
