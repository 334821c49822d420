// Makes a puzzle of a tune, by adding marks wherever two readings survive. It only proposes a
// sheet, and `Puzzle.of` decides whether that will do.
import random { Rng }
import ./clues { Clue, motion_of }
import ./puzzle { Puzzle }
import ./scale { Degree, distance_up, shape_of }
import ./sheet { Sheet }
import ./solver { solve }
import ./tune { Level, Tune, TuneId, compose }
import ./voices { voice_of, voices_in_choir }

const most_drafts = 200

// A page of the tunebook.
pub data Leaf { id: TuneId, tune: Tune, puzzle: Puzzle }

// How many pitches are printed to start the player off, apart from the diamonds.
table printed_notes(level: Level) -> Size {
  :lesson => 3
  :hymn   => 2
  :anthem => 1
}

// Whether a level has places where no one clue settles a note, so that a reading has to be tried.
fn needs_supposing(level: Level) -> Bool { level == :anthem }

pub fn set_leaf(id: TuneId) -> Leaf {
  claim result.id == id and result.puzzle.song == result.tune.song
  claim result.puzzle.may_suppose == (id.level == :anthem)

  var rng = id.dice()
  for _ in 0..most_drafts {
    tune = compose(id, edit rng)
    puzzle = set_puzzle(tune.song, id.level, edit rng) else continue
    return Leaf { id, tune, puzzle }
  }

  panic("no draft of this tune made a puzzle")
}

fn set_puzzle(song: [Degree], level: Level, edit rng: Rng) -> Puzzle? {
  claim if result is some(puzzle) {
    puzzle.song == song and puzzle.may_suppose == needs_supposing(level)
  }

  may_suppose = needs_supposing(level)
  var marks = printed_pitches(song, printed_notes(level), edit rng)
  add_marks(song, edit marks, edit rng)

  // A lesson keeps its spare marks, so that there's more than one way through it.
  if level != :lesson { remove_spare_marks(song, edit marks, may_suppose) }
  if may_suppose and is_enough(song, marks, false) { return none }
  Puzzle.of(sheet_for(song, marks), song, may_suppose)
}

fn sheet_for(song: [Degree], marks: [Clue]) -> Sheet { Sheet(song.map(shape_of), marks) }

fn is_enough(song: [Degree], marks: [Clue], may_suppose: Bool) -> Bool {
  solve(sheet_for(song, marks), may_suppose).all(degree => degree is not none)
}

// Prints only pitches that the rules wouldn't give away, starting with an early one of the tenor's.
fn printed_pitches(song: [Degree], count: Size, edit rng: Rng) -> List<Clue> {
  var marks = List<Clue>()
  for turn in 0..count {
    known = solve(sheet_for(song, marks), false)
    open = List.filled_by(song.size, note => note).filter(note => known[note] is none)
    choice = if turn == 0 {
      open.first_where(note => voice_of(note) == :tenor)
    } else {
      rng.choice(open)
    }

    note = choice else break
    marks.push(Clue { first: note, second: note, demand: :printed(song[note]) })
  }

  marks
}

fn add_marks(song: [Degree], edit marks: List<Clue>, edit rng: Rng) {
  var known = solve(sheet_for(song, marks), false)
  for mark in true_marks(song, edit rng) {
    if known[mark.first] is not none and known[mark.second] is not none { continue }
    if not rules_anything_out(mark, song) { continue }
    marks.push(mark)
    known = solve(sheet_for(song, marks), false)
  }
}

fn rules_anything_out(mark: Clue, song: [Degree]) -> Bool {
  shape_of(song[mark.first]).readings().any(first => {
    shape_of(song[mark.second]).readings().any(second => not mark.allows(first, second))
  })
}

// Every mark that could truthfully be printed, in a random order.
fn true_marks(song: [Degree], edit rng: Rng) -> List<Clue> {
  var marks = List<Clue>()
  for note, degree in song {
    voice = voice_of(note)
    next = note + voices_in_choir
    if next < song.size {
      motion = motion_of(voice.stride(degree, song[next]))
      marks.push(Clue { first: note, second: next, demand: :motion(motion) })
    }

    if voice != :bass {
      distance = distance_up(song[note + 1], degree)
      marks.push(Clue { first: note, second: note + 1, demand: :distance(distance) })
    }
  }

  rng.shuffle(edit marks)
  marks
}

fn remove_spare_marks(song: [Degree], edit marks: List<Clue>, may_suppose: Bool) {
  for mark in copy marks {
    if mark.demand is :printed(_) { continue }
    others = marks.filter(other => other != mark)
    if is_enough(song, others, may_suppose) { marks = others }
  }
}
