// Turns the printed harmony rules into clues, and proves that those say just what the rules say.
import ./clues { Clue, Rule }
import ./scale { Degree }
import ./voices { voice_of, voices_in_choir }

// The four rules as the page words them, with no help from the clues.
pub spec fn keeps_harmony(song: [Degree]) -> Bool {
  has_no_clash = every low in 0..song.size {
    every high in (low - low % 4)..low { (song[high] - song[low]).abs() is not 1 | 6 }
  }

  has_firm_bass = every low in 0..song.size {
    every high in (low - low % 4)..low { low % 4 != 3 or song[high] - song[low] is not 3 | -4 }
  }

  has_short_leaps = every note in 4..song.size {
    (voice_of(note).height(song[note]) - voice_of(note).height(song[note - 4])).abs() <= 4
  }

  comes_home = song.is_empty() or song[song.size - 1] == 1

  has_no_clash and has_firm_bass and has_short_leaps and comes_home
}

pub spec fn is_rule_in(clue: Clue, size: Size) -> Bool {
  clue.is_in_place(size) and not clue.is_mark()
}

// Applies each harmony rule to every pair of notes that it covers, in a song of `size` notes.
pub fn rule_clues(size: Size) -> List<Clue> {
  claim every clue: Clue { result.has(clue) == is_rule_in(clue, size) }

  var clues = List<Clue>()
  for first in 0..size {
    invariant every clue: Clue {
      clues.has(clue) == (is_rule_in(clue, size) and clue.first < first)
    }

    for second in first..min(first + voices_in_choir + 1, size) {
      invariant every clue: Clue {
        clues.has(clue)
          == (is_rule_in(clue, size)
            and (clue.first < first or (clue.first == first and clue.second < second)))
      }

      clues.extend(rules_between(first, second, size))
    }
  }

  clues
}

fn rules_between(first: Size, second: Size, size: Size) -> List<Clue> {
  claim every clue: Clue {
    result.has(clue) == (is_rule_in(clue, size) and clue.first == first and clue.second == second)
  }

  Rule.all
    .map(rule => Clue { first, second, demand: :rule(rule) })
    .filter(clue => clue.is_in_place(size))
}

pub proof fn clues_are_the_rules(song: [Degree]) {
  claim keeps_harmony(song) == keeps_rule_clues(song)

  if keeps_rule_clues(song) {
    prove every low in 0..song.size {
      every high in (low - low % 4)..low {
        Clue { first: high, second: low, demand: :rule(:no_clash) }.holds_in(song)
          and (low % 4 != 3
            or Clue { first: high, second: low, demand: :rule(:firm_bass) }.holds_in(song))
      }
    }

    prove every note in 4..song.size {
      Clue { first: note - 4, second: note, demand: :rule(:short_leaps) }.holds_in(song)
    }

    if song.size > 0 {
      prove Clue { first: song.size - 1, second: song.size - 1, demand: :rule(:home) }.holds_in(
        song
      )
    }
  }
}

pub spec fn keeps_rule_clues(song: [Degree]) -> Bool {
  every clue: Clue {
    if is_rule_in(clue, song.size) { clue.holds_in(song) }
  }
}
