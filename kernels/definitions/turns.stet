// Says what a true angle is, for the claims about sines, cosines and headings.
//
// An angle is seldom a fraction, but its bits can be defined with integers alone. The first is 1 if
// the vector points into the lower half of the plane. Squaring it as a complex number doubles its
// angle, which brings up the next bit. The integers grow far too large to work out, but a proof
// never has to. Keep constant vectors out of `points_at`, or the prover will try.

part proofs/turns, proofs/small_turns

import ../lemmas/bounds { is_near, square, square_grows }
import ../proofs/polynomials { is_seen_below, minus, plus, product, shifted, value }

pub spec data Vector { x: Int, y: Int }

pub spec fn vector(x: Int, y: Int) -> Vector { Vector { x, y } }

pub spec fn Vector.is_zero(self) -> Bool { @x == 0 and @y == 0 }

pub spec fn Vector.times(self, other: Vector) -> Vector {
  vector(@x * other.x - @y * other.y, @x * other.y + @y * other.x)
}

pub spec fn Vector.norm(self) -> Int { @x * @x + @y * @y }

// Whether the angle, taken from 0 to 1, is at least half a turn.
spec fn Vector.is_past_half(self) -> Bool { @y < 0 or (@y == 0 and @x < 0) }

// That angle in units of 2^-count turns, rounded down.
spec fn angle_bits(v: Vector, count: Int) -> Int {
  opaque

  decreases count

  if count <= 0 { return 0 }
  (if v.is_past_half() { 1 << (count - 1) } else { 0 }) + angle_bits(v.times(v), count - 1)
}

// Whether the vector's angle, rounded down, is within `gap` of `angle`, give or take whole turns.
// All three are in ticks, of which there are 2^256 to a turn, and so 2^192 to a unit.
pub spec fn Vector.points_at(self, angle: Int, gap: Int) -> Bool {
  opaque

  not @is_zero() and (angle_bits(self, 256) - angle + gap).floor_mod(1 << 256) <= 2 * gap
}

// Whether a heading, in units, is within 0.8 of a unit of the true angle of (x, y).
pub spec fn is_near_heading(heading: Int, x: Int, y: Int) -> Bool {
  vector(x, y).points_at(heading << 192, (4 << 192) / 5 - 1)
}

// Whether a cosine is within 0.8 of a unit of the true cosine of the angle. Both are in units.
pub spec fn is_near_cosine(cosine: Int, angle: Int) -> Bool {
  is_near_cosine_of_ticks(cosine, angle << 192)
}

// The same, for units of a degree. Cutting the angle to whole ticks moves it by under 2^-192 units.
pub spec fn is_near_cosine_of_degrees(cosine: Int, degrees: Int) -> Bool {
  is_near_cosine_of_ticks(cosine, (degrees << 192).floor_div(360))
}

pub spec fn is_near_cosine_of_ticks(cosine: Int, angle: Int) -> Bool {
  any point: Vector {
    is_beside_circle(point, angle) and is_near(point.x, cosine * grid(), grid() * 6 / 10)
  }
}

// Whether the point is within 0.2 of a unit of the place on the unit circle at this many ticks. It
// may be 1 / 16 of a unit off the circle, and 1 / 64 off in angle, which is an arc of under 0.1.
pub spec fn is_beside_circle(point: Vector, angle: Int) -> Bool {
  radius = grid() << 64
  square(radius - grid() / 16) <= point.norm() <= square(radius + grid() / 16)
    and point.points_at(angle, (1 << 192) / 64)
}

// Those points are on a grid that has this many steps to a unit.
spec fn grid() -> Int { 1 << 652 }

// The definitions don't put a vector in two places.
pub proof fn near_headings_are_neighbors(a: Int, b: Int, x: Int, y: Int) {
  require is_near_heading(a, x, y), is_near_heading(b, x, y)
  claim (a - b + 1).floor_mod(1 << 64) <= 2
}
