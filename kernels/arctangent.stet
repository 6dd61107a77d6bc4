// The angle of a vector that has no negative part.
//
// Mirroring in the diagonal brings its slope below 1. Only that slope is used, rounded down to a
// word, so the vector's length can't change the answer. A table gives the angle of the slope's
// first 8 bits. Turning the vector back by that angle leaves a slope below 1 / 256, and a
// polynomial gives the angle of that.
//
// The answer is off by under 0.8 of a unit: 0.16 from rounding the slope, 0.08 from the table, 0.03
// from that polynomial and its argument, and 0.5 from the last rounding.

part proofs/arctangent, proofs/arctangent_error, tables/arctangent

import u128 { U128 }
import ./cosine { quarter_turn }
import ./cubic { Cubic, odd_series_loses_little }
import ./definitions/turns { Curve, Vector, is_near_heading, vector }
import ./lemmas/bounds { is_near, product_is_bounded }
import ./quotient
import ./tables/series

// Entry i is the angle of the vector (256, i), in units of 2^-67 turns.
const step_angles: [u64; 256] = angle_table()

// These are 1 / (2 pi * k * 256^k) for k = 1, 3, 5 and 7, in units of 2^-74.
const terms: Cubic = Cubic { a: term(1), b: term(3), c: term(5), d: term(7) }

// The recipe for a heading's exact bits, in plain integers. Peers rely on those bits, so the code
// may be tuned in any way that keeps to this, but a change to a recipe is a breaking change.
pub spec fn recipe(x: Int, y: Int) -> Int {
  acute = acute_recipe(max(x, -x), max(y, -y))
  from_x_axis = if x < 0 { (1 << 63) - acute } else { acute }
  if y < 0 { -from_x_axis } else { from_x_axis }
}

pub spec fn acute_recipe(x: Int, y: Int) -> Int {
  require x >= 0, y >= 0

  if x == y { return 1 << 61 }
  if x < y { (1 << 62) - slope_recipe(x * (1 << 64) / y) } else { slope_recipe(y * (1 << 64) / x) }
}

spec fn slope_recipe(slope: Int) -> Int {
  opaque

  (step_angles[u8.wrap(slope / (1 << 56))] * 128 + rest_angle(rest_recipe(slope)) + 512) / 1024
}

spec fn rest_angle(rest: Int) -> Int { rest * terms.recipe(rest * rest / (1 << 64)) / (1 << 64) }

spec fn rest_recipe(slope: Int) -> Int {
  run = (1 << 63) + max(slope * (slope / (1 << 56)) / 512, 0)
  slope % (1 << 56) * (1 << 71) / run
}

// Returns the angle of (x, y), in units of 2^-64 turns.
pub inline fn of(x: U128, y: U128) -> u64 {
  require x != u128.zero or y != u128.zero
  claim never panics
  claim result == acute_recipe(x.value(), y.value()) and result <= quarter_turn

  if x == y { return quarter_turn / 2 }
  is_steep = x.less(y)
  (run, rise) = if is_steep { (y, x) } else { (x, y) }
  slope = quotient.fraction(rise, run)
  prove slope == rise.value() * (1 << 64) / run.value()
  angle = of_slope(slope)
  if is_steep { quarter_turn - angle } else { angle }
}

// Returns the angle of the vector (2^64, slope).
inline fn of_slope(slope: u64) -> u64 {
  claim never panics
  claim result == slope_recipe(slope) and result < quarter_turn

  step = slope >> 56

  // Turning back by the step's angle gives (run * 2^9, rise), whose slope is rest * 2^-72.
  run = (1 << 63) + slope.mul_high(step << 55)
  rise = slope <<% 8
  (rest, _) = (rise >> 1).div_wide(0, run)
  proof {
    prove step == slope / (1 << 56) and rise == slope % (1 << 56) * 256
    prove run == (1 << 63) + slope * step / 512
    prove rest == rest_recipe(slope)
  }

  // The sum is in units of 2^-74, and the last shift rounds to nearest.
  sum = (i128(step_angles[step]) << 7) + rest.mul_high(terms.at(rest.mul_high(rest)))
  u64((sum + (1 << 9)) >> 10)
}
