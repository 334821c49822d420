// Helpers that read a sentence, or count an interval, as a player would. They share no code with
// the rules.
const ranges: List<Text> = ["6712345", "3456712", "7123456", "7123456"]

pub const distance_labels: List<Text> = ["same", "2nd", "3rd", "4th", "5th", "6th", "7th"]

// What fills each `_` of a pattern, or none if the text is worded some other way.
pub fn blanks(text: Str, pattern: Str) -> List<Text>? {
  pieces = pattern.split('_').list()
  var rest: Text = try text.strip_prefix(pieces[0])
  rest = copy try rest.strip_suffix(pieces[pieces.size - 1])
  var found = List<Text>()
  for piece in pieces[1..pieces.size - 1] {
    (before, later) = rest.cut_text(piece)
    found.push(before)
    rest = copy try later
  }

  found + [rest]
}

pub fn number_in(text: Str) -> Int { text.to_int() else panic("“{text}” isn't a number") }

// How many lines and spaces a number lies above the bottom note of the voice that sings `note`.
pub fn place_of(note: Int, degree: Int) -> Int {
  ranges[note % 4].find_bytes("{degree}") else panic("a range has every number")
}

pub fn places_between(note: Int, from: Int, to: Int) -> Int {
  (place_of(note, to) - place_of(note, from)).abs()
}

pub fn motion_said(note: Int, from: Int, to: Int) -> Text {
  ["stay", "step", "leap"][min(places_between(note, from, to), 2)]
}

pub fn distance_said(upper: Int, lower: Int) -> Text {
  distance_labels[(upper - lower).floor_mod(7)]
}

expect blanks("a 4 over its 1.", "a _ over its _.") == ["4", "1"]
expect blanks("a 4 under its 1.", "a _ over its _.") is none
