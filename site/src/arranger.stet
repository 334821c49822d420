// Sets a treble, an alto and a bass around the tenors' melody.
import random { Rng }
import ./harmony { rule_clues }
import ./clues { Clue }
import ./scale { Degree, distance_up, notes_in_scale }
import ./voices { Voice, voices_in_choir }

// How much chance may count for or against a chord, so that no two arrangements are alike.
const whim = 7

// A cost that no amount of good taste elsewhere can make up for.
const barred = 10_000

// One beat's notes, from the treble down to the bass.
type Chord = [Degree; voices_in_choir]

// What a beat is for, which decides the chords that suit it.
type Role = opening | middle | pause | approach | ending

// The cheapest way that's been found to reach a chord.
data Route { cost: Int, chords: List<Chord> }

// Finds the smoothest series of chords, a beat at a time, by keeping the best route to each.
pub fn arrange(melody: [Degree], lines: [Size], edit rng: Rng) -> List<Degree> {
  all_chords = singable_chords()
  var routes: List<Route> = [Route { cost: 0, chords: [] }]
  for beat, degree in melody {
    var longer = List<Route>()
    for chord in all_chords {
      if chord[Int(Voice.tenor)] != degree { continue }
      cost = chord_cost(chord, role_of(beat, lines)) + rng.below(whim)
      longer.push(best_route_to(chord, routes, cost))
    }

    routes = longer
  }

  best = routes.min_by(route => route.cost) else panic("every note has a chord")
  best.chords.flat_map(chord => chord[..])
}

fn best_route_to(chord: Chord, routes: [Route], cost: Int) -> Route {
  best = routes.min_by(route => route.cost_with(chord)) else panic("every note has a chord")
  Route { cost: best.cost_with(chord) + cost, chords: best.chords + [chord] }
}

fn Route.cost_with(self, chord: Chord) -> Int {
  last = @chords.last() else return @cost
  @cost + change_cost(last, chord) + 4 * @rocking_voices(chord)
}

// How many voices would be rocking between the same two notes, if this chord came next.
fn Route.rocking_voices(self, chord: Chord) -> Int {
  [.., first, second, third] = @chords else return 0
  Voice.all.count(
    voice => first[Int(voice)] == third[Int(voice)] and second[Int(voice)] == chord[Int(voice)]
  )
}

fn role_of(beat: Size, lines: [Size]) -> Role {
  if beat == 0 { return :opening }
  if beat == lines.sum() - 1 { return :ending }
  if beat == lines.sum() - 2 { return :approach }
  is_line_end = any line in 1..lines.size { beat == lines[..line].sum() - 1 }
  if is_line_end { :pause } else { :middle }
}

// The chords that keep the harmony rules, and in which no voice is above the one printed over it.
fn singable_chords() -> List<Chord> {
  rules = rule_clues(voices_in_choir).filter(clue => clue.demand != :rule(:home))
  var chords = List<Chord>()
  for treble in 1..=notes_in_scale {
    for alto in 1..=notes_in_scale {
      for tenor in 1..=notes_in_scale {
        for bass in 1..=notes_in_scale {
          chord: Chord = [treble, alto, tenor, bass]
          if is_singable(chord, rules) { chords.push(chord) }
        }
      }
    }
  }

  chords
}

fn is_singable(chord: Chord, rules: [Clue]) -> Bool {
  rules.all(rule => rule.holds_in(chord)) and every row in 1..voices_in_choir {
    Voice.all[row - 1].height(chord[row - 1]) >= Voice.all[row].height(chord[row])
  }
}

// The bass is the root of a chord, unless a voice is a sixth above it.
fn root_of(chord: Chord) -> Degree {
  bass = chord[Int(Voice.bass)]
  chord.first_where(degree => distance_up(bass, degree) == 6) else bass
}

fn chord_cost(chord: Chord, role: Role) -> Int {
  root = root_of(chord)
  is_inverted = root != chord[Int(Voice.bass)]
  has_fifth = chord.any(degree => distance_up(root, degree) == 5)
  has_third = chord.any(degree => distance_up(root, degree) == 3)

  // The bare fifth is the sound of this music, so leaving out the third costs little.
  var cost = root_cost(role, root)
  if is_inverted {
    cost += if role == :middle { 6 } else { barred }
  }

  if not has_third {
    cost += if has_fifth { 2 } else { 30 }
  }

  if not has_fifth { cost += 4 }
  if chord.count(degree => degree == 7) > 1 { cost += 10 }
  cost
}

table root_cost(role: Role, root: Degree) -> Int {
  :opening or :ending | 1      => 0
  :opening or :ending | _      => barred
  :approach           | 5      => 0
  :pause              | 1 or 5 => 0
  :approach or :pause | _      => 40
  :middle             | 1 or 5 => 0
  :middle             | 4 or 6 => 1
  :middle             | 2      => 4
  :middle             | 3      => 8
  :middle             | _      => 40
}

fn change_cost(from: Chord, to: Chord) -> Int {
  var cost = if root_of(from) == root_of(to) { 3 } else { 0 }
  for row, voice in Voice.all {
    cost += stride_cost(voice, voice.stride(from[row], to[row]))
    if from[row] == 7 and to[row] != 1 { cost += 2 }

    // Two voices that move in octaves sound like one.
    for above in 0..row {
      if from[row] != to[row] and from[above] == from[row] and to[above] == to[row] { cost += 6 }
    }
  }

  cost
}

table stride_cost(voice: Voice, stride: Int) -> Int {
  _     | 0      => 2
  :bass | 1..=4  => 0
  _     | 1      => 0
  _     | 2      => 1
  _     | 3 or 4 => 4
  _     | _      => barred
}
