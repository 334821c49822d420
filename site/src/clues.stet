// A clue is one thing that the page says about a pair of notes. It's either a harmony rule, as it
// applies to those two, or a mark that the setter has printed between them.
import ./scale { Degree, Distance, distance_up }
import ./voices { Note, beat_of, voice_of, voices_in_choir }

// The longest leap is a fifth, which is four lines and spaces.
const longest_stride = 4

pub table Rule | title: Str    | wording: Str {
  no_clash     | "No clashes"  | "Two voices never sing neighboring numbers on one beat. 7 and 1 are neighbors too."
  firm_bass    | "Firm bass"   | "No voice sings a 4th above the bass, such as a 4 over its 1, or a 1 over its 5."
  short_leaps  | "Short leaps" | "A voice moves at most four places at a time, counting lines and spaces."
  home         | "Come home"   | "The bass ends the song on 1."
}

pub type Motion = stay | step | leap

pub type Demand = rule(Rule) | motion(Motion) | distance(Distance) | printed(Degree)

// `first` is the earlier note or the higher voice. A clue about one note names it twice.
pub data Clue { first: Note, second: Note, demand: Demand }

pub fn motion_of(stride: Int) -> Motion {
  if stride == 0 { :stay } else if stride == 1 { :step } else { :leap }
}

// Whether the clue is content with these degrees for its first and second notes.
pub fn Clue.allows(self, first: Degree, second: Degree) -> Bool {
  match @demand {
    :rule(:no_clash) => distance_up(second, first) is not 2 | 7
    :rule(:firm_bass) => distance_up(second, first) != 4
    :rule(:short_leaps) => voice_of(@first).stride(first, second) <= longest_stride
    :rule(:home) => first == 1
    :motion(motion) => motion_of(voice_of(@first).stride(first, second)) == motion
    :distance(distance) => distance_up(second, first) == distance
    :printed(degree) => first == degree
  }
}

// Whether a clue of this kind belongs between these two notes, in a song of `size` notes.
pub fn Clue.is_in_place(self, size: Size) -> Bool {
  if @first >= size or @second >= size { return false }

  is_chord = beat_of(@first) == beat_of(@second) and @first < @second
  match @demand {
    :rule(:no_clash) => is_chord
    :rule(:firm_bass) => is_chord and voice_of(@second) == :bass
    :rule(:short_leaps) | :motion(_) => @second - @first == voices_in_choir
    :rule(:home) => @first == @second and @first == size - 1
    :distance(_) => is_chord and @second - @first == 1
    :printed(_) => @first == @second
  }
}

pub fn Clue.holds_in(self, song: [Degree]) -> Bool {
  @first < song.size and @second < song.size and @allows(song[@first], song[@second])
}

// Whether the clue holds, or none until both of its notes have a pitch.
pub fn Clue.is_kept_by(self, pitches: [Degree?]) -> Bool? {
  @allows(try pitches[@first], try pitches[@second])
}

pub fn Clue.touches(self, note: Note) -> Bool { @first == note or @second == note }

pub fn Clue.is_mark(self) -> Bool { @demand is not :rule(_) }
