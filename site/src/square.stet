// The hollow square, seen from above. The listener faces the tenors, as a leader does.
import ./voices { Voice }

// How far the listener may go from the middle before meeting the front bench. A side is at 100.
pub const reach = 60

pub type Offset = Int where -reach <= it <= reach

// `x` grows to the listener's right, and `y` toward their back.
pub data Spot { x: Offset = 0, y: Offset = 0 }

pub table seat(voice: Voice) -> (Int, Int) {
  :tenor  => (0, -100)
  :treble => (-100, 0)
  :bass   => (100, 0)
  :alto   => (0, 100)
}

pub fn spot_near(x: Int, y: Int) -> Spot {
  Spot { x: x.clamp(-reach, reach), y: y.clamp(-reach, reach) }
}

// Where a side is, as the listener hears it.
pub fn Spot.way_to(self, voice: Voice) -> (Int, Int) {
  (x, y) = seat(voice)
  (x - @x, y - @y)
}

// The side that the listener has walked up to, or none if they're about in the middle.
pub fn Spot.nearest_side(self) -> Voice? {
  if max(@x.abs(), @y.abs()) < reach / 3 { return none }
  Voice.all.min_by(voice => @way_to(voice).0.pow(2) + @way_to(voice).1.pow(2))
}

expect spot_near(-500, 10) == Spot { x: -60, y: 10 }
expect Spot { x: 10, y: -10 }.nearest_side() is none
expect Spot { x: 50, y: -30 }.nearest_side() == :bass
expect Spot { x: 50, y: -30 }.way_to(:tenor) == (-50, -70)
