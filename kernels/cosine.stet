// The cosine of an angle in turns or in degrees. The sine is the same, a quarter turn later.
//
// Every angle is folded into the first quarter turn, which makes the symmetries exact. There it's a
// whole number of steps, a, and a part of one, t. Then cos(a + t) is
// cos a - cos a * versine t - sin a * sin t, where the versine is 1 - cos. A table gives the
// functions of a, and polynomials give those of t.
//
// Beside the peak, neighboring cosines differ by far less than the rounding errors, so accuracy
// alone wouldn't keep them in order. That's why angles are measured from the peak. Within a step,
// the result is a constant less two terms, and neither of those ever shrinks as t grows.

part proofs/cosine, proofs/cosine_error, proofs/cosine_symmetry, tables/cosine

import big { Nat }
import u128 { U128 }
import ./cubic { Cubic }
import ./definitions/turns { Curve, Vector, is_beside_circle, vector }
import ./lemmas/bounds { is_near, product_is_bounded }
import ./proofs/polynomials
import ./tables/series

pub const quarter_turn: u64 = 1 << 62

// One degree, and one of the table's 1024 steps to a turn, in units of 2^-64 degrees.
const degree: i128 = 1 << 64
const step_in_degrees: u64 = 45 << 57

// Entry i is the cosine of i / 1024 of a turn, in units of 2^-127. Entry 256 - i is its sine.
const cosines: [U128; 257] = cosine_table()

// The odd and the even terms of the series for 1 / 512 of a turn, in units of 2^-70 and 2^-77.
const sine_terms: Cubic = series_terms(1, 70)
const versine_terms: Cubic = series_terms(2, 77)

// The recipe for the cosine's exact bits, in plain integers. Peers rely on those bits, so the code
// may be tuned in any way that keeps to this, but a change to a recipe is a breaking change.
pub spec fn recipe(units: Int) -> Int {
  fraction = units.floor_mod(1 << 64)
  from_peak = min(fraction, (1 << 64) - fraction)
  if from_peak <= 1 << 62 {
    quarter_recipe(from_peak * 512)
  } else {
    -quarter_recipe(((1 << 63) - from_peak) * 512)
  }
}

// The same, for units of 2^-64 degrees.
pub spec fn degrees_recipe(units: Int) -> Int {
  in_turn = units.floor_mod(360 << 64)
  from_peak = min(in_turn, (360 << 64) - in_turn)
  if from_peak <= 90 << 64 {
    quarter_recipe(from_peak * 512 / 360)
  } else {
    -quarter_recipe(((180 << 64) - from_peak) * 512 / 360)
  }
}

// This angle counts units of 2^-73 turns, so a step is 2^63 of them.
spec fn quarter_recipe(angle: Int) -> Int {
  opaque

  require 0 <= angle <= 1 << 71

  (long_recipe(angle / (1 << 63), angle % (1 << 63)) + (1 << 62)) / (1 << 63)
}

spec fn long_recipe(step: Int, t: Int) -> Int {
  require 0 <= step <= 256

  cosines[step].value()
    - cosines[step].high * versine_recipe(t) / (1 << 13)
    - cosines[256 - step].high * sine_recipe(t) / (1 << 6)
}

spec fn versine_recipe(t: Int) -> Int {
  t_squared = t * t / (1 << 64)
  t_squared * versine_terms.recipe(t_squared) / (1 << 64)
}

spec fn sine_recipe(t: Int) -> Int { t * sine_terms.recipe(t * t / (1 << 64)) / (1 << 64) }

// Returns the cosine of fraction * 2^-64 turns, in units of 2^-64.
pub inline fn of(fraction: u64) -> i128 {
  claim never panics
  claim result == recipe(fraction) and -(1 << 64) <= result <= 1 << 64

  from_peak = min(fraction, 0 -% fraction)
  angle = min(from_peak, 2 * quarter_turn - from_peak)
  (step, t) = (Int(angle >> 54), (angle % (1 << 54)) << 9)
  prove step * (1 << 63) + t == angle * 512
  proof recipe_folds(fraction, from_peak, angle)
  size = in_first_quarter(step, t)
  if from_peak > quarter_turn { -size } else { size }
}

// Returns the cosine of whole + fraction * 2^-64 degrees, in units of 2^-64.
//
// Rounding the angle to 2^-64 turns and calling `of` would put a cosine over three units off. So
// it's cut to 2^-73 turns, and only after it's folded, which keeps the symmetries exact.
pub inline fn of_degrees(whole: Int, fraction: u64) -> i128 {
  claim never panics
  claim result == degrees_recipe(whole * (1 << 64) + fraction) and -(1 << 64) <= result <= 1 << 64

  in_turn = i128(whole.floor_mod(360)) * degree + fraction
  from_peak = min(in_turn, 360 * degree - in_turn)
  angle = min(from_peak, 180 * degree - from_peak)

  // This is angle * 512 / 360, or angle * 64 / 45, in parts that need no division of two words.
  step = Int(angle >> 57) / 45
  rest = u64(angle - i128(step) * step_in_degrees)
  t = rest / 45 * 64 + rest % 45 * 64 / 45
  prove step * (1 << 63) + t == angle * 512 / 360
  proof degrees_recipe_folds(whole * (1 << 64) + fraction, in_turn, from_peak, angle)
  size = in_first_quarter(step, t)
  if from_peak > 90 * degree { -size } else { size }
}

// Returns the cosine of a whole number of steps and t * 2^-73 turns, in units of 2^-64.
inline fn in_first_quarter(step: Int, t: u64) -> i128 {
  spec angle = step * (1 << 63) + t

  proved require 0 <= step <= 256, t < 1 << 63, step < 256 or t == 0

  claim never panics
  claim result == quarter_recipe(angle) and 0 <= result <= 1 << 64

  (cosine, sine) = (cosines[step], cosines[256 - step])
  t_squared = t.mul_high(t)
  versine_t = t_squared.mul_high(versine_terms.at(t_squared))
  sine_t = t.mul_high(sine_terms.at(t_squared))
  proof {
    long_recipe_fits(angle)
    prove t == angle % (1 << 63) and step == angle / (1 << 63)
    prove versine_t == versine_recipe(t) and sine_t == sine_recipe(t)
  }

  // The fall is in the table's units, and the last shift rounds to nearest.
  fall = u128.mul_wide(cosine.high, versine_t)
    .shr(13)
    .wrapping_add(u128.mul_wide(sine.high, sine_t).shr(6))
  prove fall.value() == cosine.value() - long_recipe(step, t)
  cosine.wrapping_add(U128 { low: 1 << 62 }).wrapping_sub(fall).shr(63).wrap_to_i128()
}
