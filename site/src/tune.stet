// A newly composed hymn tune. The same level and number always give the same one.
import json { Json }
import random { Rng }
import ./arranger { arrange }
import ./melody { compose_melody }
import ./scale { Degree }

pub table Level | title: Str {
  lesson        | "Lesson"
  hymn          | "Hymn"
  anthem        | "Anthem"
}

// The number of beats in each line.
pub fn Level.lines(self) -> List<Size> {
  match self {
    :lesson => [8]
    :hymn => [8, 6]
    :anthem => [8, 6, 8, 6]
  }
}

pub const last_number = 9999

pub type Number = Int where 1 <= it <= last_number

pub data TuneId { level: Level, number: Number }

pub Level is Json
pub TuneId is Json

// A tune as it's named in a link, such as "hymn-12".
pub fn TuneId.slug(self) -> Text { "{@level.name}-{@number}" }

pub fn TuneId.from_slug(slug: Str) -> TuneId? {
  (name, some(digits)) = slug.cut('-') else return none
  TuneId { level: try Level.from_name(name), number: try Number.of(try digits.to_int()) }
}

pub proof fn link_names_its_tune(id: TuneId) { claim TuneId.from_slug(id.slug()) == id }

// The tune so many pages on, or none if that's past either end of the book.
pub fn TuneId.turned(self, pages: Int) -> TuneId? {
  TuneId { level: @level, number: try Number.of(@number + pages) }
}

// Each level and number has its own run of random numbers.
pub fn TuneId.dice(self) -> Rng { random.stream(@number, Int(@level)) }

pub table Key | title: Str | hertz: F64 {
  f           | "F"        | 174.61
  g           | "G"        | 196.0
  a_flat      | "A♭"       | 207.65
  a           | "A"        | 220.0
}

// Common time marches, and triple time sways, with every other beat held twice as long.
pub type Time = common | triple

pub data Tune { name: Text, key: Key, time: Time, lines: List<Size>, song: List<Degree> }

// Tunes in the old books are named for the places where they were made.
const first_words: List<Text> = [
  "Cedar", "Laurel", "Mercy", "Willow", "Shiloh", "Sand", "Holly", "Morning", "Liberty", "Pine",
  "Harvest", "Sweetgum", "Pilgrim", "Lantern", "Chestnut", "Union", "Sparrow", "Amity", "Cane",
  "Winter", "Poplar", "Meadow", "Gilead",
]

const last_words: List<Text> = [
  "Creek", "Ridge", "Springs", "Hollow", "Grove", "Ferry", "Chapel", "Gap", "Mill", "Valley",
  "Crossing", "Hill", "Shoals", "Road", "Bend", "Landing", "Mountain",
]

// The two lists' sizes are prime, so a level uses every name before it repeats one.
pub fn TuneId.name(self) -> Text {
  turn = @number + 130 * Int(@level)
  "{first_words[turn * 7 % first_words.size]} {last_words[turn * 3 % last_words.size]}"
}

pub fn compose(id: TuneId, edit rng: Rng) -> Tune {
  lines = id.level.lines()
  key = Key.all[rng.below(Key.all.size)]
  time = Time.all[rng.below(Time.all.size)]
  melody = compose_melody(lines, edit rng)
  Tune { name: id.name(), key, time, lines, song: arrange(melody, lines, edit rng) }
}

// The first beat of the line that a beat is in, and the first beat after that line.
pub fn Tune.line_around(self, beat: Size) -> (Int, Int) {
  var start = 0
  for beats in @lines {
    if beat < start + beats { return (start, start + beats) }
    start += beats
  }

  panic("the tune has no such beat")
}

pub fn Tune.ends_line(self, beat: Size) -> Bool { @line_around(beat).1 == beat + 1 }
