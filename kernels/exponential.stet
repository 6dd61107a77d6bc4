// Two to the power of a 64.64 number.
//
// The exponent is e + (i + t) / 256, for whole e and i and a t in [0, 1). A table gives 2^(i / 256)
// and a polynomial gives 2^(t / 256) - 1. Together they make a mantissa in [1, 2), which e shifts.
//
// The largest results have 127 bits, which all have to be right. So the mantissa is made in units
// of 2^-127, and until it's rounded down it's off by under 0.6 of those: 0.5 from the table, and
// under 0.1 from the polynomial and its product, which have 8 more bits. That's at most 0.3 of the
// result's unit, and the last rounding adds 0.5.
//
// That's also why the result never decreases. One more unit in the exponent adds over 2^62 units to
// the true mantissa, which no error can undo, and rounding keeps numbers in order.

part proofs/exponential, proofs/exponential_error, tables/exponential

import big { Nat }
import u128 { U128 }
import ./definitions/powers { Ratio, is_at_least_exp2, is_at_most_exp2, ratio }
import ./lemmas/bounds { is_near, pow2_is_power }
import ./proofs/polynomials
import ./tables/series

// Entry i is 2^(i / 256), in units of 2^-127.
const step_powers: [U128; 256] = power_table()

// The coefficient of t^k is (ln 2 / 256)^k / k!, in units of 2^-136. Those of t^1 to t^7 need two
// words, those of t^8 to t^12 fit in one, and the rest are too small to count.
type Coefficients { wide: [U128; 7], narrow: [u64; 5] }

const coefficients: Coefficients = coefficient_table()

// The recipe for exp2's exact bits, in plain integers. Peers rely on those bits, so the code may be
// tuned in any way that keeps to this, but a change to a recipe is a breaking change.
pub spec fn recipe(units: Int) -> Int {
  require units < 63 << 64

  whole = units >> 64
  if whole < -65 { return 0 }

  // An importer's proof needs this to see that the divisor isn't zero.
  proof pow2_is_power(62 - whole)
  (mantissa_recipe(units - (whole << 64)) / u128.pow2(62 - whole) + 1) / 2
}

spec fn mantissa_recipe(fraction: Int) -> Int {
  require 0 <= fraction < 1 << 64

  power = step_powers[fraction / (1 << 56)].value()
  power + gain_recipe(power, growth_recipe(fraction % (1 << 56) * 256, 0)) / 256
}

spec fn gain_recipe(power: Int, growth: Int) -> Int {
  word = 1 << 64
  power * (growth / word) / word + (power / word) * (growth % word) / word
}

// Horner's rule from coefficient k on, with each product rounded down.
spec fn growth_recipe(t: Int, k: Int) -> Int {
  require k >= 0
  decreases 12 - k

  if k >= 12 { 0 } else { (coefficient(k) + growth_recipe(t, k + 1)) * t / (1 << 64) }
}

spec fn coefficient(k: Int) -> Int {
  require 0 <= k < 12

  if k < 7 { coefficients.wide[k].value() } else { coefficients.narrow[k - 7] }
}

// Returns 2^(whole + fraction * 2^-64) in units of 2^-64.
pub inline fn exp2(whole: Int, fraction: u64) -> U128 {
  require whole < 63
  claim result.value() == recipe((whole << 64) + fraction)
  claim result.value() < 1 << 127

  if whole < -65 { return u128.zero }  // The true value is below half a unit.
  halves = mantissa(fraction).shr(62 - whole)
  proof {
    mantissa_fits(fraction)
    prove halves.value() == mantissa_recipe(fraction) / u128.pow2(62 - whole)
  }

  halves.wrapping_add(U128 { low: 1 }).shr(1)
}

// Returns 2^(fraction * 2^-64) in units of 2^-127.
inline fn mantissa(fraction: u64) -> U128 {
  claim result.value() == mantissa_recipe(fraction)

  power = step_powers[fraction >> 56]
  growth = polynomial(fraction <<% 8)
  proof {
    prove fraction <<% 8 == fraction % (1 << 56) * 256
    mantissa_fits(fraction)
    growth_fits(fraction <<% 8, 0)
  }

  // This is power * growth in units of 2^-135. The product of their low words is less than one.
  gain = scaled(power, growth.high).wrapping_add(U128 { low: power.high.mul_high(growth.low) })
  power.wrapping_add(gain.shr(8))
}

// The last t of a table step, whose low 8 bits are always zero.
spec fn last_t() -> Int { (1 << 64) - 256 }

// Returns 2^(t * 2^-72) - 1 in units of 2^-136.
inline fn polynomial(t: u64) -> U128 {
  proved require t <= last_t()
  claim result.value() == growth_recipe(t, 0)

  var tail: u64 = 0
  for k in reverse 0..5 {
    invariant tail == growth_recipe(t, 7 + k)

    tail = t.mul_high(coefficients.narrow[k] + tail)
  }

  var growth = U128 { low: tail }
  for k in reverse 0..7 {
    invariant growth.value() == growth_recipe(t, k)

    proof growth_fits(t, k + 1)
    growth = scaled(coefficients.wide[k].wrapping_add(growth), t)
  }

  growth
}

// Returns x * factor / 2^64, rounded down.
inline fn scaled(x: U128, factor: u64) -> U128 {
  claim result.value() == x.value() * factor / (1 << 64)

  u128.mul_wide(x.high, factor).wrapping_add(U128 { low: x.low.mul_high(factor) })
}
