// The square root of an unsigned 64.64 number, by multiplication alone.
part lemmas/root, tables/root

import big { Nat }
import u128 { U128 }
import ./lemmas/bounds { is_near, leading_zeros_fit, product_is_bounded, square, square_grows }

// 1 / sqrt(a) in units of 2^-62, for a from 1/4 to 1 in steps of 1/256. The build works it out.
const inverse_roots: [u64; 193] = inverse_root_table()

// Returns the square root of x * 2^64, rounded down.
pub inline fn floor(x: U128) -> U128 {
  claim result.value() <= 1 << 98
  claim square(result.value()) <= x.value() * (1 << 64) < square(result.value() + 1)

  if x == u128.zero { return x }

  // Scaling x by 4^k scales its root by 2^k.
  k = x.leading_zeros() / 2
  scaled = x.shl(2 * k)
  proof {
    leading_zeros_fit(x)
    scaling_fits(x.value(), x.leading_zeros())
    prove scaled.value() == x.value() * u128.pow2(2 * k)
  }

  // The estimate is nudged up by more than its error, so rounding it down gives the answer or one
  // more than that.
  guess = estimate(scaled)
  candidate = guess.wrapping_add(U128 { low: 1 << 24 }).shr(30 + k)
  proof {
    scale = u128.pow2(30 + k)
    candidate_is_near(x.value() << 64, scale, scaled.value(), guess.value(), candidate.value())
  }

  lowered_if_over(candidate, x)
}

// Returns `candidate`, or one less if its square exceeds x * 2^64. Those two have to be close, so
// that the low 128 bits of their difference are enough to tell which is larger.
inline fn lowered_if_over(candidate: U128, x: U128) -> U128 {
  proved require is_near(square(candidate.value()), x.value() << 64, 1 << 100)
  claim result.value() == candidate.value() - Int(square(candidate.value()) > x.value() << 64)

  excess = U128 { high: x.low }.wrapping_sub(candidate.wrapping_mul(candidate))
  candidate.wrapping_sub(U128 { low: excess.high >> 63 })
}

// Whether `estimate` is within 2^22 of sqrt(m) * 2^62.
spec fn is_estimate(estimate: Int, m: Int) -> Bool {
  1 << 124 <= estimate <= 1 << 127
    and square(estimate - (1 << 22)) <= m * (1 << 124) <= square(estimate + (1 << 22))
}

inline fn estimate(m: U128) -> U128 {
  proved require m.value() >= 1 << 126
  claim never panics
  claim is_estimate(result.value(), m.value())

  // Take a to be m / 2^128, so that `root` is sqrt(a) and `inverse` is 1 / sqrt(a).
  var inverse = first_inverse(m.high)
  var root = m.high.mul_high(inverse)
  proof first_root_is_near(m.high, inverse)

  // Goldschmidt's iteration takes both to 30 bits, and then to 55, where truncation limits them.
  // They stay in units of 2^-62.
  for rounds in 0..2 {
    invariant is_refined(m.high, root, inverse, rounds)

    proof round_refines(m.high, root, inverse, rounds)
    factor = ((3 << 60) - root.mul_high(inverse)) << 2
    root = root.mul_high(factor) << 1
    inverse = inverse.mul_high(factor) << 1
  }

  newton_step(m, root, inverse)
}

// Returns 1 / sqrt(high / 2^64) to 15 bits, from the line between two entries.
inline fn first_inverse(high: u64) -> u64 {
  proved require high >= 1 << 62
  claim never panics
  claim is_first_inverse(high, result)

  at = Int(high >> 56) - 64
  proof {
    table_is_good(at)
    interpolation_is_near(64 + at, inverse_roots[at], inverse_roots[at + 1], high % (1 << 56))
  }

  drop = inverse_roots[at] - inverse_roots[at + 1]
  inverse_roots[at] - drop.mul_high(high <<% 8)
}

// One step of Newton's method adds (a - root^2) / (2 sqrt(a)). The residual is at most 2^70, and
// cutting both factors down to Ints makes their product one instruction.
inline fn newton_step(m: U128, root: u64, inverse: u64) -> U128 {
  proved require m.value() >= 1 << 126 and is_refined(m.high, root, inverse, 2)
  claim never panics
  claim is_estimate(result.value(), m.value())

  residual = m.shr(4).wrapping_sub(u128.mul_wide(root, root)).wrap_to_i128()
  proof {
    residual_is_small(m.value(), root, inverse)
    prove residual == m.value() / 16 - root * root
  }

  correction = (i128(Int(residual >> 16)) * Int(inverse >> 1)) >> 44
  proof newton_is_near(m.value(), root, inverse, residual, correction)
  U128 { high: root }.wrapping_add(u128.wrap(correction))
}
