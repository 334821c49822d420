import ./harmony { rule_clues }
import ./voices { Voice, note_at }

fn tune_of(id: TuneId) -> Tune {
  var rng = id.dice()
  compose(id, edit rng)
}

fn part(tune: Tune, voice: Voice) -> List<Degree> {
  List.filled_by(tune.lines.sum(), beat => tune.song[note_at(beat, voice)])
}

test "a tune fills its meter, keeps the rules, and ends on the key note" (id: TuneId) {
  tune = tune_of(id)
  expect tune.song.size == 4 * id.level.lines().sum()
  expect rule_clues(tune.song.size).all(clue => clue.holds_in(tune.song))
  expect part(tune, :tenor).last() == 1
  expect Set.of(part(tune, :tenor)).size >= 3
}

test "a number always gives the same tune, and its neighbors give others" {
  tunes = List.filled_by(30, i => tune_of(TuneId { level: :hymn, number: i + 1 }))
  expect tunes[6] == tune_of(TuneId { level: :hymn, number: 7 })
  expect Set.of(tunes.map(tune => tune.song)).size == 30
  expect Set.of(tunes.map(tune => tune.name)).size == 30
}
