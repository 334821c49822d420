import ./game { Game }
import ./hints { find_hint }
import ./samples { amen }
import ./setter { set_leaf }
import ./tune { TuneId }

// The reasoning of the first hint for an anthem that has to suppose something.
fn first_story(number: Int) -> List<Text> {
  var game = Game(set_leaf(TuneId { level: :anthem, number }).puzzle)
  loop {
    hint = find_hint(game, 0) else return []
    if hint is :refuted(_) { return reasoning(hint, game.puzzle.sheet, game.chosen) }
    game.choose(hint.note(), hint.choice())
  }
}

test "a supposition is told as a story" {
  expect first_story(1) == [
    "Suppose that it's 4.",
    "Treble, beat 17 is then 3, as 6 is too long a leap from the 4 on beat 16.",
    "That fails at Treble, beat 17: 3 isn't a leap from the 4 on beat 16.",
    "So it's 1.",
  ]
  expect first_story(3)[1..3] == [
    "Bass, beat 26 is then 5, as 2 clashes with the treble's 1.",
    "That fails at Bass, beat 26: 5 is a 4th below the treble's 1, and the bass has to be firm.",
  ]
}

test "a note that's still open is named by its shape" {
  game = Game(amen())
  fifth = Clue { first: 2, second: 3, demand: :distance(5) }
  expect objection(fifth, 3, 2, game.puzzle.sheet, game.chosen)
    == "2 isn't a 5th below the tenor's oval, whether that's 2 or 5"
}
