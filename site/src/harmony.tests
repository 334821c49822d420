import ./clues { Demand }

// The rules that a song breaks. Each beat is written from the treble down to the bass.
fn broken_rules(song: [Degree]) -> List<Demand> {
  rule_clues(song.size).filter(clue => not clue.holds_in(song)).map(clue => clue.demand)
}

test "a plain cadence keeps every rule" { expect broken_rules([2, 7, 2, 5, 1, 5, 1, 1]).is_empty() }

test "neighbors clash, whichever voices sing them" {
  expect broken_rules([5, 6, 1, 1]) == [:rule(:no_clash)]
  expect broken_rules([7, 5, 3, 1]) == [:rule(:no_clash)]
}

test "a fourth is barred over the bass, and only there" {
  expect broken_rules([4, 6, 1, 1]) == [:rule(:firm_bass)]
  expect broken_rules([1, 5, 5, 1]).is_empty()
}

test "a leap is measured on the voice's own staff" {
  // From 2 to 3 is a step for the treble, but the alto's whole range.
  expect broken_rules([2, 5, 5, 5, 3, 5, 1, 1]).is_empty()
  expect broken_rules([2, 2, 5, 5, 3, 3, 1, 1]) == [:rule(:short_leaps)]
  expect broken_rules([1, 6, 6, 4, 1, 5, 1, 1]) == [:rule(:short_leaps)]
}

test "the bass has to end on 1" { expect broken_rules([2, 7, 2, 5]) == [:rule(:home)] }
