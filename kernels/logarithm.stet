// The base-two logarithm of an unsigned 64.64 number.
//
// The input is 2^e * m, with m in [1, 2). A table gives a c that makes m * c = 1 + t / 256, with t
// in [0, 1). The answer is then e - log2(c) + log2(1 + t / 256), and the last is a short
// polynomial.
//
// The sum is made in units of 2^-71. It's off by at most 15 of those: 1 from cutting t to a word,
// 5 from rounding the coefficients and leaving out terms, 8 from the products and 1 from the table.
// That's 0.12 of the result's unit, and the last rounding adds 0.5.

part proofs/logarithm, proofs/logarithm_error, tables/logarithm

import u128 { U128 }
import ./definitions/powers { Ratio, is_at_least_exp2, is_at_most_exp2, ratio }
import ./lemmas/bounds { is_near, leading_zeros_fit, pow2_is_power, product_is_bounded }
import ./proofs/polynomials
import ./tables/series

// `reciprocal` is c in units of 2^-63, and `logarithm` is -log2(c) in units of 2^-71. That
// has half of the result's unit added to it, so that the last shift rounds to nearest.
type Step { reciprocal: u64, logarithm: U128 }

// There's a step for each value of the first 8 bits of m's fraction.
const steps: [Step; 256] = step_table()

// Entry k - 1 is 1 / (k * 256^k * ln 2), in units of 2^-71. Their signs alternate in the sum.
const coefficients: [u64; 8] = coefficient_table()

// The recipe for log2's exact bits, in plain integers. Peers rely on those bits, so the code may be
// tuned in any way that keeps to this, but a change to a recipe is a breaking change.
pub spec fn recipe(x: U128) -> Int {
  zeros = x.leading_zeros()
  ((63 - zeros) << 64) + fraction_recipe(x.value() * u128.pow2(zeros)) / 128
}

spec fn fraction_recipe(m: Int) -> Int {
  step = steps[u8.wrap(m / (1 << 119))]
  step.logarithm.value() + sum_recipe(m * step.reciprocal / (1 << 118) - (1 << 72), 0)
}

// Horner's rule from coefficient k on, with each product rounded down.
spec fn sum_recipe(t: Int, k: Int) -> Int {
  require k >= 0
  decreases 8 - k

  if k >= 8 { 0 } else { (coefficients[k] - sum_recipe(t, k + 1)) * t / (1 << 64) }
}

// Returns log2(x * 2^-64) in units of 2^-64, in two's complement.
pub inline fn log2(x: U128) -> U128 {
  require x != u128.zero
  claim result.wrap_to_i128() == recipe(x)

  zeros = x.leading_zeros()
  m = x.shl(zeros)
  proof leading_zeros_fit(x)
  U128 { high: u64.wrap(63 - zeros) }.wrapping_add(fraction(m).shr(7))
}

// Returns log2(m / 2^127), plus half of the result's unit, in units of 2^-71.
inline fn fraction(m: U128) -> U128 {
  proved require m.value() >= 1 << 127
  claim result.value() == fraction_recipe(m.value()) and result.value() < 1 << 72

  step = steps[u8.wrap(m.high >> 55)]
  proof step_fits(m.value())

  // This is m * c in units of 2^-126. Its leading 1 and the 8 zeros after that lie above t.
  product = u128.mul_wide(m.high, step.reciprocal)
    .wrapping_add(U128 { low: m.low.mul_high(step.reciprocal) })
  t = product.shr(54).low
  prove t == m.value() * step.reciprocal / (1 << 118) - (1 << 72)

  var sum: u64 = 0
  for k in reverse 0..8 {
    invariant sum == sum_recipe(t, k)

    sum = t.mul_high(coefficients[k] - sum)
  }

  step.logarithm.wrapping_add(U128 { low: sum })
}
