// Counts the ways to finish `song` by trying each reading in turn, with no help from the solver.
fn count_readings(sheet: Sheet, song: [Degree]) -> Int {
  is_legal = sheet.clues.all(clue => clue.second != song.size - 1 or clue.holds_in(song))
  if not is_legal { return 0 }
  shape = sheet.shapes.get(song.size) else return 1
  shape.readings().sum(degree => count_readings(sheet, song + [degree]))
}

test "a page has one reading, and prints few of its pitches" (id: TuneId) {
  set_time_limit(120s)
  sheet = set_leaf(id).puzzle.sheet
  expect count_readings(sheet, []) == 1
  expect sheet.marks.count(mark => mark.demand is :printed(_)) <= 3
}

test "only an anthem calls for supposing" {
  level = each(Level.lesson, Level.hymn, Level.anthem)
  puzzle = set_leaf(TuneId { level, number: each(1, 2, 3, 9999) }).puzzle
  expect is_enough(puzzle.song, puzzle.sheet.marks, false) == (level != :anthem)
}

test "without any one of an anthem's interval marks, two readings survive" {
  sheet = set_leaf(TuneId { level: :anthem, number: each(1, 2) }).puzzle.sheet
  for mark in sheet.marks {
    if mark.demand is :printed(_) { continue }
    expect count_readings(Sheet(sheet.shapes, sheet.marks.filter(other => other != mark)), []) > 1
  }
}
