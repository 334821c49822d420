// A sheet together with the one song that it can mean.
import ./scale { Degree }
import ./sheet { Sheet }
import ./solver { solve }
import ./standstill { is_standstill }

pub type Puzzle {
  pub readonly sheet: Sheet,
  pub readonly song: List<Degree>,
  pub readonly may_suppose: Bool,
}
  // The song matches every shape, keeps the harmony rules and agrees with every mark.
  claim @sheet.reads_as(@song)
  // No other song does, so taste is never needed to choose between two.
  claim every other: List<Degree> {
    if @sheet.reads_as(other) { other == @song }
  }
  // Until every note is known, there's always another that can be worked out.
  claim every known: List<Degree?> {
    if is_standstill(known, @sheet, @may_suppose) { known.all(degree => degree is not none) }
  }

// Returns none unless deduction alone gets from the sheet to this song.
pub fn Puzzle.of(sheet: Sheet, song: [Degree], may_suppose: Bool) -> Puzzle? {
  claim if result is some(puzzle) {
    puzzle.sheet == sheet and puzzle.song == song and puzzle.may_suppose == may_suppose
  }

  if not sheet.fits(song) { return none }
  if solve(sheet, may_suppose).any(degree => degree is none) { return none }
  Puzzle { sheet, song, may_suppose }
}
