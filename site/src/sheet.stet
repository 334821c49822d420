// What's printed on the page: a shape for each note, and the setter's marks.
import ./clues { Clue }
import ./harmony { clues_are_the_rules, is_rule_in, keeps_harmony, rule_clues }
import ./marks { keeps_mark }
import ./scale { Degree, Shape, shape_of }

// `clues` has all that a deduction may use, which is the marks and the harmony rules.
pub type Sheet {
  pub readonly shapes: List<Shape>,
  pub readonly marks: List<Clue>,
  pub readonly clues: List<Clue>,
}
  claim every clue in @clues { clue.is_in_place(@shapes.size) }
  // The setter can't slip in a rule of its own, which the page wouldn't print.
  claim every mark in @marks { mark.is_mark() }
  claim every clue: Clue {
    @clues.has(clue) == (@marks.has(clue) or is_rule_in(clue, @shapes.size))
  }

pub fn Sheet.new(shapes: [Shape], marks: [Clue]) -> Sheet {
  require marks.all(mark => mark.is_mark() and mark.is_in_place(shapes.size))
  claim result.shapes == shapes and result.marks == marks

  var clues = rule_clues(shapes.size)
  clues.extend(marks)
  Sheet { shapes, marks, clues }
}

// Whether someone who had only the page in front of them could take it to mean this song.
pub spec fn Sheet.reads_as(self, song: [Degree]) -> Bool {
  @has_shapes_of(song) and keeps_harmony(song) and @marks.all(mark => keeps_mark(mark, song))
}

pub fn Sheet.has_shapes_of(self, song: [Degree]) -> Bool {
  song.size == @shapes.size and every note in 0..song.size { shape_of(song[note]) == @shapes[note] }
}

// The same question as `reads_as`, put to the clues.
pub fn Sheet.fits(self, song: [Degree]) -> Bool {
  claim result == @reads_as(song)

  proof clues_are_the_rules(song)
  @has_shapes_of(song) and @clues.all(clue => clue.holds_in(song))
}
