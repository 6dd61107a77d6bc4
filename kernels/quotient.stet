// Long division of unsigned 64.64 numbers, a word at a time.
import u128 { U128 }
import ./definitions/rounding { is_nearest, scaling_keeps_floor, scaling_keeps_nearest }
import ./lemmas/bounds { leading_zeros_fit }

// Returns n * 2^64 / d rounded to nearest, with ties to even, or none if that needs over 128 bits.
pub inline fn nearest(n: U128, d: U128) -> U128? {
  require d != u128.zero
  claim (result is none) == (n.value() >= d.value() * (1 << 64))
  claim if result is some(q) { is_nearest(q.value(), n.value() * (1 << 64), d.value()) }

  if d.high == 0 {
    if n.high >= d.low { return none }
    (high, carried) = n.high.div_wide(n.low, d.low)
    (low, remainder) = carried.div_wide(0, d.low)
    return rounded(U128 { high, low }, U128 { low: remainder }, d)
  }

  // Shifting both until the divisor's top bit is set makes its high word a good guide to it.
  shift = d.high.leading_zeros()
  divisor = U128 { high: shifted_in(d.high, d.low, shift), low: d.low <<% shift }
  top = U128 { high: shifted_in(0, n.high, shift), low: shifted_in(n.high, n.low, shift) }
  prove divisor.value() == d.value() * (1 << shift)
  (high, carried) = divide_step(top, n.low <<% shift, divisor)
  (low, remainder) = divide_step(carried, 0, divisor)
  proof {
    quotient = high * (1 << 64) + low
    prove quotient * divisor.value() + remainder.value() == n.value() * (1 << 64) * (1 << shift)
    mul_monotonic(n.value(), (1 << 128) - 1, 1 << shift)
    mul_monotonic(1 << 64, d.value(), 1 << shift)
    prove if quotient == (1 << 128) - 1 { remainder.value() == 0 }
  }

  answer = rounded(U128 { high, low }, remainder, divisor)
  proof scaling_keeps_nearest(answer.value(), n.value() * (1 << 64), d.value(), 1 << shift)
  answer
}

// Returns n * 2^64 / d rounded down, for an n that's less than d.
pub inline fn fraction(n: U128, d: U128) -> u64 {
  require n.less(d)
  claim result * d.value() <= n.value() * (1 << 64) < (result + 1) * d.value()

  shift = d.leading_zeros()
  (top, divisor) = (n.shl(shift), d.shl(shift))
  proof {
    leading_zeros_fit(d)
    mul_monotonic(n.value() + 1, d.value(), u128.pow2(shift))
    prove divisor.value() == d.value() * u128.pow2(shift)
  }

  (quotient, _) = divide_step(top, 0, divisor)
  proof scaling_keeps_floor(quotient, n.value() * (1 << 64), d.value(), u128.pow2(shift))
  quotient
}

// The bits that a left shift pushes out of a word.
spec fn overflow(word: u64, shift: Int) -> Int {
  require 0 <= shift < 64
  claim result * (1 << 64) + (word <<% shift) == word * (1 << shift)

  (word >> 1) >> (63 - shift)
}

// Shifts `word` left, and fills the gap with the top bits of `next`.
inline fn shifted_in(word: u64, next: u64, shift: Int) -> u64 {
  require 0 <= shift < 64
  claim result == (word <<% shift) + overflow(next, shift)

  (word <<% shift) | ((next >> 1) >> (63 - shift))
}

// Divides the three words of `top` and `next` by d, and returns the quotient and the remainder.
// This is one step of Knuth's Algorithm D.
inline fn divide_step(top: U128, next: u64, d: U128) -> (u64, U128) {
  proved require top.value() < d.value() and d.high >= 1 << 63
  claim result.0 * d.value() + result.1.value() == top.value() * (1 << 64) + next
  claim result.1.value() < d.value()

  // Dividing by the high word alone gives a guess that's at most 2 too large. The remainder that
  // goes with that guess is `left - owed`.
  var guess: u64 = 0, left = U128 { high: top.low, low: next }, owed = U128 { high: d.low }
  if top.high < d.high {
    (guess, left.high) = top.high.div_wide(top.low, d.high)
    owed = u128.mul_wide(guess, d.low)
  }  // Otherwise the guess is 2^64, which is 0 in a word, and is always too large.

  // Adding d to the remainder at most twice brings it between 0 and d.
  spec full_guess = if top.high < d.high { guess } else { 1 << 64 }
  prove full_guess * d.value() + left.value() - owed.value() == top.value() * (1 << 64) + next
  prove left.value() < owed.value() + d.value() and owed.value() <= left.value() + 2 * d.value()

  // The first correction is needed too often to predict, so it uses a mask and not a branch.
  is_over = left.less(owed)
  mask = 0 -% u64(is_over)
  shortfall = owed.wrapping_sub(left)
  remainder = U128 { high: d.high & mask, low: d.low & mask }.wrapping_sub(shortfall)
  if is_over & d.less(shortfall) {
    prove guess -% 2 == full_guess - 2
    prove remainder.wrapping_add(d).value() == left.value() - owed.value() + 2 * d.value()
    return (guess -% 2, remainder.wrapping_add(d))
  }

  prove guess +% mask == full_guess - Int(is_over)
  prove remainder.value() == left.value() - owed.value() + Int(is_over) * d.value()
  (guess +% mask, remainder)
}

// Adds 1 to the quotient if the remainder is over half of d, or is half and the quotient is odd.
// That can't wrap, because the largest quotient only comes from dividing by 1, which leaves
// nothing.
inline fn rounded(quotient: U128, remainder: U128, d: U128) -> U128 {
  proved require remainder.value() < d.value()
  proved require quotient != u128.max_value or remainder == u128.zero
  claim is_nearest(result.value(), quotient.value() * d.value() + remainder.value(), d.value())

  lacking = d.wrapping_sub(remainder)
  goes_up = lacking.less(remainder.wrapping_add(U128 { low: quotient.low & 1 }))
  quotient.wrapping_add(U128 { low: u64(goes_up) })
}
