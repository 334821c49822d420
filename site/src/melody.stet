// Makes up the tune, which the tenors sing. Taste lives here and in arranger.stet, and none of it
// is ever asked of the player.
import random { Rng }
import ./scale { Degree }
import ./voices { Voice }

const drafts_per_line = 60

// The third line of a hymn begins as the first did, so that the ear has something to hold on to.
const echoed_notes = 4

const openings: List<List<Degree>> = [[1], [1, 3], [1, 1], [3], [5], [1, 5]]
const pauses: List<List<Degree>> = [[6, 5], [3, 5], [3, 2], [1, 2], [2, 3], [5, 3], [4, 5]]
const endings: List<List<Degree>> = [[3, 2, 1], [2, 2, 1], [1, 7, 1], [1, 2, 1], [2, 7, 1]]

// The tenor's notes from the bottom up, and how far a draft may move, with the likelier moves
// listed more often.
const tenor_notes: List<Degree> = [7, 1, 2, 3, 4, 5, 6]
const moves: List<Int> = [-3, -2, -2, -1, -1, -1, -1, 0, 1, 1, 1, 1, 2, 2, 3]

// `lines` has the number of beats in each line of the hymn.
pub fn compose_melody(lines: [Size], edit rng: Rng) -> List<Degree> {
  var melody = List<Degree>()
  for index, beats in lines {
    start: List<Degree> = match index {
      0 => pick(openings, edit rng)
      2 => copy melody[..echoed_notes]
      else => []
    }

    cadence = pick(if index == lines.size - 1 { endings } else { pauses }, edit rng)
    melody = best_line(melody + start, beats - start.size - cadence.size, cadence, edit rng)
  }

  melody
}

fn pick(phrases: [List<Degree>], edit rng: Rng) -> List<Degree> { phrases[rng.below(phrases.size)] }

// Tries many ways of getting to the cadence, and keeps the melody that's easiest to sing.
fn best_line(so_far: [Degree], beats: Int, cadence: [Degree], edit rng: Rng) -> List<Degree> {
  var drafts = List<List<Degree>>()
  for _ in 0..drafts_per_line { drafts.push(wander(so_far, beats, edit rng) + cadence) }
  drafts.min_by(draft => awkwardness(draft)) else panic("there's always a draft")
}

fn wander(so_far: [Degree], beats: Int, edit rng: Rng) -> List<Degree> {
  var melody: List<Degree> = so_far
  for _ in 0..beats {
    rung = Voice.tenor.rung(melody[melody.size - 1]) + moves[rng.below(moves.size)]
    melody.push(tenor_notes[rung.clamp(0, tenor_notes.size - 1)])
  }

  melody
}

fn awkwardness(melody: [Degree]) -> Int {
  var total = -3 * Set.of(melody).size
  for beat in 1..melody.size {
    total += move_cost(melody[beat - 1], melody[beat])
    if beat >= 2 {
      total += turn_cost(melody[beat - 2], melody[beat - 1], melody[beat])
    }

    if beat >= 3 and melody[beat - 3..beat - 1] == melody[beat - 1..beat + 1] { total += 6 }
  }

  total
}

// Folk hymns lean on five notes, and only pass through 4 and 7.
fn is_passing(degree: Degree) -> Bool { degree is 4 | 7 }

fn move_cost(from: Degree, to: Degree) -> Int {
  match Voice.tenor.stride(from, to) {
    0 => 2
    1 => 0
    stride if stride > 4 => 100
    stride => if is_passing(from) or is_passing(to) { 4 * stride } else { stride - 1 }
  }
}

fn turn_cost(first: Degree, second: Degree, third: Degree) -> Int {
  before = Voice.tenor.rung(second) - Voice.tenor.rung(first)
  after = Voice.tenor.rung(third) - Voice.tenor.rung(second)
  if before == 0 and after == 0 { return 8 }
  if before.abs() > 2 and before * after > 0 { return 4 }
  if before * after < 0 { 1 } else { 0 }
}
