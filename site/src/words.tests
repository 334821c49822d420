import ./game { Game }
import ./hints { find_hint }
import ./setter { set_leaf }
import ./support/reading { blanks, distance_said, motion_said, number_in, places_between }
import ./support/samples { amen, standstill }
import ./tune { TuneId }

// The reasoning of the first hint for an anthem that has to suppose something.
fn first_story(number: Int) -> List<Text> {
  game = standstill(number)
  reasoning(find_hint(game, 0) else return [], game.puzzle.sheet, game.ink)
}

test "a supposition is told as a story" {
  expect first_story(1) == [
    "Suppose that it's 4.",
    "Treble, beat 17 is then 3, as 6 is too long a leap from the 4 on beat 16.",
    "That fails at Treble, beat 17: 3 isn't a leap from the 4 on beat 16.",
    "So it's 1.",
  ]
  expect first_story(3)[1..3] == [
    "Bass, beat 26 is then 5, as 2 clashes with the treble's 1.",
    "That fails at Bass, beat 26: 5 is a 4th below the treble's 1, and the bass has to be firm.",
  ]
}

test "a note that's still open is named by its shape" {
  game = Game(amen())
  fifth = Clue { first: 2, second: 3, demand: :distance(5) }
  expect objection(fifth, 3, 2, game.puzzle.sheet, game.ink)
    == "2 isn't a 5th below the tenor's oval, whether that's 2 or 5"
}

// The rest of this file reads each sentence as a doubtful player would, with only the page to go
// on.
data Reader { sheet: Sheet, known: List<Degree?> }

const voice_names: List<Text> = ["treble", "alto", "tenor", "bass"]
const shape_names: List<Text> = ["triangle", "oval", "rectangle"]

fn note_named(voice: Str, beat: Int) -> Int {
  row = voice_names.find_where(name => name == voice.lower_ascii()) else panic("who is {voice}?")
  4 * (beat - 1) + row
}

fn Reader.has_mark(self, note: Int, partner: Int, label: Str) -> Bool {
  @sheet.marks.any(mark => {
    mark.first == min(note, partner)
      and mark.second == max(note, partner)
      and mark_label(mark) == label
  })
}

// The note that words such as "the alto's 6" point to, and each pitch that they say it may have.
fn Reader.look_up(self, words: Str, from: Int) -> (Int, List<Int>) {
  (named, doubt) = words.cut_text(", whether that's ")
  (note, what) = if blanks(named, "the _'s _") is some([voice, what]) {
    (note_named(voice, from / 4 + 1), what)
  } else {
    [what, beat] = blanks(named, "the _ on beat _") else panic("which note is {words}?")
    (note_named(voice_names[from % 4], number_in(beat)), what)
  }

  if @known[note] is some(degree) {
    expect what == "{degree}" and doubt is none
    return (note, [degree])
  }

  low = 1 + (shape_names.find_where(name => name == what) else panic("what is a {what}?"))
  expect what == @sheet.shapes[note].name and doubt == "{low} or {low + 3}"
  (note, [low, low + 3])
}

// Whether the words truly say why `note` can't be `degree`.
fn Reader.bears_out(self, words: Str, note: Int, degree: Int) -> Bool {
  said = words.strip_prefix("{degree} ") else return false
  if said == "doesn't bring the bass home to 1" { return note == @known.size - 1 and degree != 1 }

  is_firm_bass = said.ends_with(", and the bass has to be firm")
  sentence = said.replace(", and the bass has to be firm", "").replace("the same", "same")
  (how, some(whom)) = sentence.cut_text(" the ") else return false
  (partner, pitches) = @look_up("the {whom}", note)
  is_chord = partner != note and partner / 4 == note / 4
  is_move = (partner - note).abs() == 4
  side = if note < partner { "above" } else { "below" }
  pitches.all(other => {
    distance = if note < partner {
      distance_said(degree, other)
    } else {
      distance_said(other, degree)
    }

    motion = motion_said(note, degree, other)
    if is_firm_bass {
      how == "is a 4th {side}" and is_chord and max(note, partner) % 4 == 3 and distance == "4th"
    } else if how == "clashes with" {
      is_chord and (degree - other).abs() is 1 | 6
    } else if how == "is too long a leap from" {
      is_move and places_between(note, degree, other) > 4
    } else {
      label = mark_cited(how, side) else return false
      @has_mark(note, partner, label) and label != if is_move { motion } else { distance }
    }
  })
}

fn mark_cited(how: Str, side: Str) -> Text? {
  if how == "doesn't stay level with" { return "stay" }
  if how == "isn't same as" { return "same" }
  found = blanks(how, "isn't a _ from") else try blanks(how, "isn't a _ {side}")
  found[0]
}

fn other_reading(degree: Int) -> Int {
  if degree <= 3 { degree + 3 } else { degree - 3 }
}

fn Reader.bears_out_complaint(self, words: Str) -> Bool {
  [voice, beat, why] = blanks(words, "_, beat _: _.") else return false
  note = note_named(voice, number_in(beat))
  @bears_out(why, note, @known[note] else return false)
}

fn Reader.expect_true(take self, lines: [Text], note: Int, degree: Int) {
  if lines is [line] {
    [why] = blanks(line, "It's {degree}, because _.") else panic("what does “{line}” mean?")
    expect @bears_out(why, note, other_reading(degree))
    return
  }

  expect lines[0] == "Suppose that it's {other_reading(degree)}."
  @known[note] = other_reading(degree)
  for line in lines[1..lines.size - 2] {
    [voice, beat, pitch, why] =
      blanks(line, "_, beat _ is then _, as _.") else panic("what does “{line}” mean?")
    next = note_named(voice, number_in(beat))
    expect @known[next] is none and @bears_out(why, next, other_reading(number_in(pitch)))
    @known[next] = number_in(pitch)
  }

  expect @bears_out_complaint(lines[lines.size - 2].strip_prefix("That fails at ") else "")
  expect lines[lines.size - 1] == "So it's {degree}."
}

test "every sentence of every hint is true, wherever the player is looking" (id: TuneId, near: u8) {
  set_time_limit(120s)
  var game = Game(set_leaf(id).puzzle)
  while find_hint(game, near % game.ink.size) is some(hint) {
    degree = hint.pitch() else panic("there's no mistake to rub out")
    reader = Reader { sheet: game.puzzle.sheet, known: game.ink }
    reader.expect_true(reasoning(hint, reader.sheet, reader.known), hint.note(), degree)
    game.write_ink(hint.note(), degree)
  }
}

test "every complaint about a page of guesses is true, from either of its notes" (
  id: TuneId,
  guesses: [Bool; 112],
) {
  set_time_limit(120s)
  var game = Game(set_leaf(id).puzzle)
  for note, shape in copy game.puzzle.sheet.shapes {
    game.write_ink(note, if guesses[note] { shape.low() } else { shape.high() })
  }

  reader = Reader { sheet: game.puzzle.sheet, known: game.ink }
  for clue in game.broken_clues() {
    for near in [clue.first, clue.second] {
      expect reader.bears_out_complaint(complaint(clue, near, reader.sheet, reader.known))
    }
  }
}
