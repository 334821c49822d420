// Turns the printed harmony rules into clues, and proves that those say just what the rules say.
import ./clues { Clue, Rule }
import ./marks { places_moved }
import ./scale { Degree }
import ./voices { voices_in_choir }

// A rule as the page words it, with no help from the clues. `first` is the earlier note or the
// higher voice.
spec fn keeps_rule(rule: Rule, first: Int, second: Int, song: [Degree]) -> Bool {
  require 0 <= first < song.size and 0 <= second < song.size

  match rule {
    :no_clash => (song[first] - song[second]).abs() is not 1 | 6
    :firm_bass => song[first] - song[second] is not 3 | -4
    :short_leaps => places_moved(song, first, second) <= 4
    :home => song[first] == 1
  }
}

// Each rule, wherever the page says that it applies. `low` is any note, and `high` is each one
// above it on its beat. A beat has four notes, of which the last is the bass's.
pub spec fn keeps_harmony(song: [Degree]) -> Bool {
  has_no_clash = every low in 0..song.size {
    every high in (low - low % 4)..low { keeps_rule(:no_clash, high, low, song) }
  }

  has_firm_bass = every low in 0..song.size {
    every high in (low - low % 4)..low { low % 4 != 3 or keeps_rule(:firm_bass, high, low, song) }
  }

  has_short_leaps = every note in 4..song.size { keeps_rule(:short_leaps, note - 4, note, song) }

  comes_home = song.is_empty() or keeps_rule(:home, song.size - 1, song.size - 1, song)

  has_no_clash and has_firm_bass and has_short_leaps and comes_home
}

pub spec fn is_rule_in(clue: Clue, size: Size) -> Bool {
  clue.is_in_place(size) and not clue.is_mark()
}

// Applies each harmony rule to every pair of notes that it covers, in a song of `size` notes.
pub fn rule_clues(size: Size) -> List<Clue> {
  claim every clue: Clue { result.has(clue) == is_rule_in(clue, size) }

  var clues = List<Clue>()
  for first in 0..size {
    for second in first..min(first + voices_in_choir + 1, size) {
      invariant every clue: Clue {
        clues.has(clue)
          == (is_rule_in(clue, size)
            and (clue.first < first or (clue.first == first and clue.second < second)))
      }

      clues.extend(rules_between(first, second, size))
    }
  }

  clues
}

fn rules_between(first: Size, second: Size, size: Size) -> List<Clue> {
  claim every clue: Clue {
    result.has(clue) == (is_rule_in(clue, size) and clue.first == first and clue.second == second)
  }

  Rule.all
    .map(rule => Clue { first, second, demand: :rule(rule) })
    .filter(clue => clue.is_in_place(size))
}

// A hint or a complaint names one rule, so one rule's clue mustn't do another's work.
pub proof fn clue_is_its_rule(clue: Clue, song: [Degree]) {
  require is_rule_in(clue, song.size)
  claim if clue.demand is :rule(rule) {
    clue.holds_in(song) == keeps_rule(rule, clue.first, clue.second, song)
  }
}

pub proof fn clues_are_the_rules(song: [Degree]) {
  claim keeps_harmony(song) == keeps_rule_clues(song)

  // Each rule is kept because of one particular clue, which the prover has to be shown.
  if keeps_rule_clues(song) and song.size > 0 {
    prove every low in 0..song.size {
      every high in (low - low % 4)..low {
        holds(:no_clash, high, low, song) and (low % 4 != 3 or holds(:firm_bass, high, low, song))
      }
    }

    prove every note in 4..song.size { holds(:short_leaps, note - 4, note, song) }
    prove holds(:home, song.size - 1, song.size - 1, song)
  }
}

spec fn holds(rule: Rule, first: Size, second: Size, song: [Degree]) -> Bool {
  Clue { first, second, demand: :rule(rule) }.holds_in(song)
}

spec fn keeps_rule_clues(song: [Degree]) -> Bool {
  every clue: Clue {
    if is_rule_in(clue, song.size) { clue.holds_in(song) }
  }
}
