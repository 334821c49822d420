// Draws the four shapes.
import ./scale { Degree, Shape, shape_of }

table outline(shape: Shape) -> Str {
  :triangle  => "M-13 -13 L19 11 L-13 11 Z"
  :oval      => "M-14.4 4 A15 11 -16 0 1 14.4 -4 A15 11 -16 0 1 -14.4 4 Z"
  :rectangle => "M-13.5 -10 H13.5 V10 H-13.5 Z"
  :diamond   => "M0 -14 L16 0 L0 14 L-16 0 Z"
}

// A note's shape with its number inside, for use within a drawing. It's centered on the origin.
pub view Figure(degree: Degree) {
  shape = shape_of(degree)

  // A triangle's room is in its corner.
  (x, y) = if shape == :triangle { (-4.5, 8.0) } else { (0.0, 5.2) }

  <g class="figure {shape.name}">
    <path d={outline(shape)}/>
    <text x={x} y={y}>"{degree}"</text>
  </g>
}

pub view Head(degree: Degree) {
  <svg class="head" viewBox="-20 -16 40 32" aria-hidden="true"><Figure degree={degree}/></svg>
}
