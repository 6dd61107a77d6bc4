// The heading, the length and the rotation of a vector.
part of sixtyfour

// Returns the angle at which (x, y) points, from -0.5 to 0.5 turns, to within one unit. Vectors
// that point exactly the same way get the same bits.
pub fn heading(x: Fixed, y: Fixed) -> Fixed fails MathError {
  claim never allocates
  claim never frees
  claim never panics
  claim if x == zero and y == zero { fails :out_of_domain } else { succeeds }
  claim if succeeds { result.units == arctangent.recipe(x.units, y.units) }

  // It's at most 0.8 of a unit from the true angle, and is on the same side of the x axis.
  claim if succeeds { is_near_heading(result.units, x.units, y.units) }
  claim if succeeds {
    if y.units < 0 { -(1 << 63) <= result.units <= 0 } else { 0 <= result.units <= 1 << 63 }
  }

  if x == zero and y == zero { fail :out_of_domain }
  proof arctangent.recipe_is_near(x.units, y.units)

  // Mirroring one quadrant's answer into the others makes the symmetries exact.
  acute = arctangent.of(x.magnitude(), y.magnitude())
  from_x_axis = if x.units < 0 { 2 * quarter_turn - acute } else { acute }
  Fixed.from_bits(negated_if(y.units < 0, U128 { low: from_x_axis }))
}

// Returns the length of (x, y) or of (x, y, z). That's the largest number whose exact square
// doesn't exceed the exact sum of their squares.
pub fn length(x: Fixed, y: Fixed, z: Fixed = zero) -> Fixed fails MathError {
  spec sum = x.units * x.units + y.units * y.units + z.units * z.units

  claim never allocates
  claim never frees
  claim never panics
  claim if sum < 1 << 254 { succeeds } else { fails :overflow }
  claim if succeeds {
    result.units >= 0
      and result.units * result.units <= sum < (result.units + 1) * (result.units + 1)
  }

  magnitude = hypotenuse.floor(x.magnitude(), y.magnitude(), z.magnitude()) else fail :overflow
  with_sign(false, magnitude) else fail :overflow
}

// The parts of a rotated vector before they're rounded, in units of 2^-128.
spec fn exact_rotation(x: Fixed, y: Fixed, c: Fixed, s: Fixed) -> (Int, Int) {
  (x.units * c.units - y.units * s.units, x.units * s.units + y.units * c.units)
}

// Whether each of those parts rounds to a number that fits.
spec fn both_fit(exact: (Int, Int)) -> Bool {
  nearest_fits(exact.0, 1 << 64) and nearest_fits(exact.1, 1 << 64)
}

// Whether each part of `rounded` is the nearest number to that of `exact`, with ties to even.
spec fn both_are_nearest(rounded: (Fixed, Fixed), exact: (Int, Int)) -> Bool {
  is_nearest(rounded.0.units, exact.0, 1 << 64) and is_nearest(rounded.1.units, exact.1, 1 << 64)
}

// Returns (x, y) turned about the origin by this many turns. Each part is worked out exactly from
// the angle's `cos` and `sin`, and is then rounded as a product is.
pub fn rotate(x: Fixed, y: Fixed, angle: Fixed) -> (Fixed, Fixed) fails MathError {
  spec exact = exact_rotation(x, y, angle.cos(), angle.sin())

  claim never allocates
  claim never frees
  claim never panics
  claim if both_fit(exact) { succeeds and both_are_nearest(result, exact) } else { fails :overflow }

  rotate_with(x, y, angle.cos(), angle.sin())
}

// Returns (x, y) turned about the origin by this many degrees. It's `rotate`, with the angle's
// `cos_degrees` and `sin_degrees`.
pub fn rotate_degrees(x: Fixed, y: Fixed, degrees: Fixed) -> (Fixed, Fixed) fails MathError {
  spec exact = exact_rotation(x, y, degrees.cos_degrees(), degrees.sin_degrees())

  claim never allocates
  claim never frees
  claim never panics
  claim if both_fit(exact) { succeeds and both_are_nearest(result, exact) } else { fails :overflow }

  rotate_with(x, y, degrees.cos_degrees(), degrees.sin_degrees())
}

spec fn is_within_one(x: Fixed) -> Bool { -one.units <= x.units <= one.units }

// Rotates by the angle whose cosine is c and whose sine is s.
inline fn rotate_with(x: Fixed, y: Fixed, c: Fixed, s: Fixed) -> (Fixed, Fixed) fails MathError {
  spec exact = exact_rotation(x, y, c, s)

  proved require is_within_one(c), is_within_one(s)

  claim if both_fit(exact) { succeeds and both_are_nearest(result, exact) } else { fails :overflow }

  new_x = products.nearest_sum(x.units, c.units, y.units, -s.units) else fail :overflow
  new_y = products.nearest_sum(x.units, s.units, y.units, c.units) else fail :overflow
  (Fixed { units: new_x }, Fixed { units: new_y })
}
