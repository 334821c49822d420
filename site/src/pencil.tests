// What's supposed, and what a red trial shows, tried on games with no page.
import random
import ./clues { Clue }
import ./game { Game }
import ./hints { find_hint }
import ./setter { set_leaf }
import ./support/reading { distance_said, motion_said, places_between }
import ./support/samples { standstill }
import ./tune { TuneId }
import ./words { mark_label }

// A plain model of the pencil's rules, as README.md gives them. It shares no code with pencil.stet,
// and mustn't, or one slip would change both. An open note is 0.
data Page { shapes: List<List<Int>>, marks: List<Clue>, pitches: List<Int> }

fn page_of(game: Game) -> Page {
  Page {
    shapes: game.puzzle.song.map(sung => [(sung - 1) % 3 + 1, (sung - 1) % 3 + 4]),
    marks: game.puzzle.sheet.marks,
    pitches: game.ink.map(pitch => if pitch is some(degree) { Int(degree) } else { 0 }),
  }
}

// Whether each rule and mark between two notes is kept. The first is the earlier or the higher.
fn Page.kept_between(self, first: Int, second: Int, a: Int, b: Int) -> List<Bool> {
  var kept = List<Bool>()
  if first / 4 == second / 4 { kept.push(distance_said(a, b) is not "2nd" | "7th") }
  if first / 4 == second / 4 and second % 4 == 3 { kept.push(distance_said(a, b) != "4th") }
  if second == first + 4 { kept.push(places_between(first, a, b) <= 4) }
  for mark in @marks {
    if mark.first != first or mark.second != second { continue }
    said = if second == first + 4 { motion_said(first, a, b) } else { distance_said(a, b) }
    kept.push(mark_label(mark) == said)
  }

  kept
}

// Whether some one rule or mark is broken by this pitch, whatever its other note could be.
fn Page.rules_out(self, note: Int, degree: Int) -> Bool {
  if note == @pitches.size - 1 and degree != 1 { return true }
  for other, pitch in @pitches {
    if other == note { continue }
    readings: List<Int> = if pitch == 0 { @shapes[other] } else { [pitch] }
    trials = readings.map(reading => if note < other {
      @kept_between(note, other, degree, reading)
    } else {
      @kept_between(other, note, reading, degree)
    })

    if any rule in 0..trials[0].size { trials.all(kept => not kept[rule]) } { return true }
  }

  false
}

fn supposed_by_model(game: Game) -> List<Stroke> {
  var page = page_of(game), supposed = List<Stroke>()
  for stroke in game.pencil {
    other = if stroke.degree > 3 { stroke.degree - 3 } else { stroke.degree + 3 }
    if not page.rules_out(stroke.note, other) { supposed.push(stroke) }
    page.pitches[stroke.note] = stroke.degree
  }

  supposed
}

// Writes ink and pencil on the last few beats, where they meet often. Most of it is right.
fn scribble(edit game: Game, edit rng: random.Rng) {
  note = game.ink.size - 1 - rng.below(16)
  sung = game.puzzle.song[note]
  pitch = if rng.chance(0.3) {
    none
  } else if rng.chance(0.15) {
    some(other_reading(sung))
  } else {
    some(sung)
  }

  if rng.chance(0.3) { game.write_ink(note, pitch) } else { game.write_pencil(note, pitch) }
}

fn Page.red_notes(self) -> List<Int> {
  var red = List<Int>()
  for note, pitch in @pitches {
    if pitch == 0 { continue }
    if note == @pitches.size - 1 and pitch != 1 { red.push(note) }
    for later in note + 1..min(note + 5, @pitches.size) {
      if @pitches[later] == 0 { continue }
      if @kept_between(note, later, pitch, @pitches[later]).has(false) { red.extend([note, later]) }
    }
  }

  red
}

fn Page.is_broken(self) -> Bool { not @red_notes().is_empty() }

// Goes over the pencil once for each stroke, which is enough for any order.
fn fails_by_itself(game: Game, guess: Stroke) -> Bool {
  var page = page_of(game)
  page.pitches[guess.note] = guess.degree
  for _ in game.pencil {
    for stroke in game.pencil {
      other = if stroke.degree > 3 { stroke.degree - 3 } else { stroke.degree + 3 }
      if page.rules_out(stroke.note, other) { page.pitches[stroke.note] = stroke.degree }
    }
  }

  page.is_broken()
}

fn finding_by_model(game: Game) -> Finding? {
  var page = page_of(game)
  if page.is_broken() { return none }
  for stroke in game.pencil { page.pitches[stroke.note] = stroke.degree }
  if not page.is_broken() { return none }
  supposed = supposed_by_model(game)
  var trial = List<Stroke>()
  for stroke in game.pencil {
    if supposed.has(stroke) { trial.clear() }
    trial.push(stroke)
  }

  if supposed.is_empty() { return :wrong_ink }
  is_red = trial.any(stroke => page.red_notes().has(stroke.note))
  if is_red and fails_by_itself(game, trial[0]) { return :disproved(trial[0]) }
  if supposed.size > 1 { :undecided(supposed.size) } else { :disproved(supposed[0]) }
}

test "what's supposed and found agrees with a plain model, however ink and pencil are mixed" {
  set_time_limit(120s)
  id = TuneId { level: each(:lesson, :hymn, :anthem), number: each(1, 2, 9999) }
  var game = Game(set_leaf(id).puzzle), rng = id.dice()
  for _ in 0..300 {
    scribble(edit game, edit rng)
    expect game.supposed() == supposed_by_model(game)
    expect game.finding() == finding_by_model(game)
    if rng.chance(0.1) { game.rub_out_pencil() }
  }
}

// Pencils a pitch, and then whatever follows from it, until something is red or nothing follows.
fn follow_through(game: Game, note: Note, degree: Degree) -> Game {
  var trial = copy game
  trial.write_pencil(note, degree)
  while trial.broken_clues().is_empty() {
    (sheet, pitches) = (game.puzzle.sheet, trial.pitches())
    var next: Stroke? = none
    for clue in sheet.clues {
      if consult(sheet, pitches, clue) is :settles(step) {
        next = Stroke { note: step.note, degree: step.degree }
      }
    }

    stroke = next else break
    trial.write_pencil(stroke.note, stroke.degree)
  }

  trial
}

test "wherever an anthem needs supposing, the pencil alone settles the note" {
  set_time_limit(120s)
  var game = Game(set_leaf(TuneId { level: :anthem, number: each(1..=20) }).puzzle)
  while find_hint(game, 0) is some(hint) {
    if hint is :refuted(found) {
      expect follow_through(game, found.note, found.degree).finding() is none
      game = follow_through(game, found.note, found.supposed)
      game.ink_finding()
      expect game.ink[found.note] == game.puzzle.song[found.note] and game.pencil.is_empty()
    } else {
      game.write_ink(hint.note(), hint.pitch())
    }
  }
}

// Both readings of each note that has neither ink nor pencil.
fn open_strokes(game: Game) -> List<Stroke> {
  var strokes = List<Stroke>()
  for note, pitch in game.pitches() {
    if pitch is not none { continue }
    for degree in game.puzzle.sheet.shapes[note].readings() {
      strokes.push(Stroke { note, degree })
    }
  }

  strokes
}

test "with right ink, no two guesses lead the card to a wrong pitch" {
  set_time_limit(120s)
  start = standstill(each(1, 2))
  var withheld = 0
  for first in open_strokes(start) {
    var game = copy start
    game.write_pencil(first.note, first.degree)
    for second in open_strokes(game) {
      if (second.note - first.note).abs() > 4 { continue }
      game.write_pencil(second.note, second.degree)
      finding = game.finding()
      expect finding == finding_by_model(game)
      if finding is some(:disproved(stroke)) {
        expect stroke.degree != game.puzzle.song[stroke.note]
      }

      if finding is some(:undecided(_)) { withheld += 1 }
      game.write_pencil(second.note, none)
    }
  }

  expect withheld > 0
}

test "after a trial that was followed to its end and left standing, any red one is spoken of" {
  set_time_limit(120s)
  var spoken = 0
  for number in 1..=10 {
    start = standstill(number)
    for first in open_strokes(start) {
      standing = follow_through(start, first.note, first.degree)
      if not standing.broken_clues().is_empty() { continue }
      for second in open_strokes(standing) {
        var game = follow_through(standing, second.note, second.degree)
        if game.broken_clues().is_empty() { continue }
        expect game.finding() == some(:disproved(second))
        game.ink_finding()
        expect game.pencil == standing.pencil and game.notes_left() == start.notes_left() - 1
        expect game.ink[second.note] == game.puzzle.song[second.note]
        spoken += 1
      }
    }
  }

  expect spoken > 100
}
