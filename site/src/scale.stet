// The seven notes of the major scale, and the four shapes that they're printed in.

pub const notes_in_scale = 7

// A note of the scale, by the number that the page shows for it.
pub type Degree = Int where 1 <= it <= notes_in_scale

pub table Shape | syllable: Str {
  triangle      | "fa"
  oval          | "sol"
  rectangle     | "la"
  diamond       | "mi"
}

pub table shape_of(degree: Degree) -> Shape {
  1 or 4 => :triangle
  2 or 5 => :oval
  3 or 6 => :rectangle
  else   => :diamond
}

claim every degree: Degree { (shape_of(degree) == :diamond) == (degree == 7) }

// The lower number that a shape can stand for.
pub table Shape.low(self) -> Degree {
  :triangle  => 1
  :oval      => 2
  :rectangle => 3
  :diamond   => 7
}

// The higher number that a shape can stand for. A diamond has only the one.
pub table Shape.high(self) -> Degree {
  :triangle  => 4
  :oval      => 5
  :rectangle => 6
  :diamond   => 7
}

claim [Shape.triangle, :oval, :rectangle].map(shape => (shape.low(), shape.high()))
  == [(1, 4), (2, 5), (3, 6)]

claim every shape: Shape { (shape.low() == shape.high()) == (shape == :diamond) }

claim every shape: Shape {
  every degree: Degree {
    (shape_of(degree) == shape) == (degree == shape.low() or degree == shape.high())
  }
}

// The other number that has this one's shape. A diamond has none, and stays 7.
pub fn other_reading(degree: Degree) -> Degree {
  claim shape_of(result) == shape_of(degree) and (result == degree) == (degree == 7)

  shape = shape_of(degree)
  if degree == shape.low() { shape.high() } else { shape.low() }
}

pub fn Shape.readings(self) -> List<Degree> {
  if self == :diamond { [@low()] } else { [@low(), @high()] }
}

// Musicians count a distance from 1, which is the same note in any octave, so 3 is a third.
pub type Distance = Int where 1 <= it <= notes_in_scale

// Counts up the scale from one note to another, going on from 7 to 1.
pub fn distance_up(from: Degree, to: Degree) -> Distance {
  if from <= to { to - from + 1 } else { to + notes_in_scale - from + 1 }
}

expect distance_up(1, 3) == 3
expect distance_up(5, 1) == 4
expect distance_up(7, 1) == 2
expect distance_up(6, 6) == 1

test "the scale is sung fa sol la fa sol la mi" {
  degrees: List<Degree> = [1, 2, 3, 4, 5, 6, 7]
  expect degrees.map(degree => "{shape_of(degree).syllable}").join(" ") == "fa sol la fa sol la mi"
}
