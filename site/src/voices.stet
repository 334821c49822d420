// The four voices, and where each of their notes lies in a song and on a staff.
import ./scale { Degree, distance_up }

pub const voices_in_choir = 4

// Each voice keeps to seven neighboring notes, so a number names just one of its pitches. `lowest`
// is the number of its bottom note, and `floor` is how many steps that lies above the key note.
pub table Voice | title: Str | lowest: Degree | floor: Int {
  treble        | "Treble"   | 6              | 5
  alto          | "Alto"     | 3              | 2
  tenor         | "Tenor"    | 7              | -1
  bass          | "Bass"     | 7              | -8
}

// A line or a space of a voice's staff, counted from its bottom note.
pub type Rung = Int where 0 <= it <= 6

// Each voice's seven notes from the bottom up, as the README gives them. The claims go by this
// list, and not by the table that the code uses.
spec fn range_of(voice: Voice) -> [Int] {
  match voice {
    :treble => [6, 7, 1, 2, 3, 4, 5]
    :alto => [3, 4, 5, 6, 7, 1, 2]
    :tenor | :bass => [7, 1, 2, 3, 4, 5, 6]
  }
}

// How many places up its voice's range a number is.
pub spec fn place_in_range(voice: Voice, degree: Degree) -> Int {
  range_of(voice).find_where(other => other == degree) else -1
}

pub fn Voice.rung(self, degree: Degree) -> Rung {
  claim result == place_in_range(self, degree)

  distance_up(@lowest, degree) - 1
}

// How many steps of the scale a voice's note lies above the key note.
pub fn Voice.height(self, degree: Degree) -> Int {
  claim result.floor_mod(7) + 1 == degree

  @floor + @rung(degree)
}

// The tenor's 1 is the key note. The bass's is an octave lower, and the others' an octave higher.
claim Voice.all.map(voice => voice.height(1)) == [7, 7, 0, -7]

// How many lines and spaces a voice moves by to get from one note to another.
pub fn Voice.stride(self, from: Degree, to: Degree) -> Int { (@rung(to) - @rung(from)).abs() }

// A song is one list of degrees, beat after beat, with each beat's voices from the treble down to
// the bass. A Note is a position in that list.
pub type Note = Size

pub fn note_at(beat: Size, voice: Voice) -> Note {
  claim beat_of(result) == beat and voice_of(result) == voice

  beat * voices_in_choir + Int(voice)
}

pub fn beat_of(note: Note) -> Size { note / voices_in_choir }

pub fn voice_of(note: Note) -> Voice {
  claim result == [Voice.treble, :alto, :tenor, :bass][note % 4]

  match note % voices_in_choir {
    0 => :treble
    1 => :alto
    2 => :tenor
    else => :bass
  }
}

test "a note's position gives back its beat and its voice" (beat: u8, voice: Voice) {
  note = note_at(beat, voice)
  expect beat_of(note) == beat and voice_of(note) == voice
}

expect Voice.tenor.stride(7, 1) == 1
expect Voice.alto.stride(2, 3) == 6
