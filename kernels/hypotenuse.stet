// The square root of a sum of three squares. The sum is kept exactly, in 256 bits, so it can't
// overflow or lose a short vector.

part lemmas/hypotenuse

import u128 { U128 }
import ./lemmas/bounds { leading_zeros_fit, pow2_is_power, square, square_grows }
import ./root

type U256 { high: U128, low: U128 }

spec fn U256.value(self) -> Int { @high.value() * (1 << 128) + @low.value() }

// Whether `guess` is the square root of n, rounded down.
pub spec fn is_root(guess: Int, n: Int) -> Bool {
  guess >= 0 and square(guess) <= n < square(guess + 1)
}

// Returns the square root of x^2 + y^2 + z^2 rounded down, or none if a part needs all 128 bits.
pub inline fn floor(x: U128, y: U128, z: U128) -> U128? {
  spec exact = square(x.value()) + square(y.value()) + square(z.value())

  claim never panics
  claim if result is some(length) { is_root(length.value(), exact) } else { exact >= 1 << 254 }
  claim if result is some(length) { (length.value() < 1 << 127) == (exact < 1 << 254) }

  zeros = min(x.leading_zeros(), min(y.leading_zeros(), z.leading_zeros()))
  proof {
    part_fits(x, zeros)
    part_fits(y, zeros)
    part_fits(z, zeros)
  }

  if zeros == 0 { return none }
  if zeros == 128 { return u128.zero }

  // Scaling the parts scales the root. The longest gets 127 bits, which leaves room for the sum.
  shift = zeros - 1
  sum = scaled_sum(x, y, z, shift)
  scaled_root = wide_root(sum)
  answer = scaled_root.shr(shift)
  proof root_scales_back(exact, u128.pow2(shift), scaled_root.value(), answer.value())
  answer
}

inline fn scaled_sum(x: U128, y: U128, z: U128, shift: Int) -> U256 {
  spec scale = u128.pow2(shift)
  spec longest = max(x.value() * scale, max(y.value() * scale, z.value() * scale))

  proved require shift >= 0, 1 << 126 <= longest < 1 << 127
  claim never panics
  claim result.value()
    == (square(x.value()) + square(y.value()) + square(z.value())) * square(scale)
  claim 1 << 252 <= result.value() < 3 << 254

  (a, b, c) = (x.shl(shift), y.shl(shift), z.shl(shift))
  proof {
    prove a.value() == x.value() * scale
      and b.value() == y.value() * scale
      and c.value() == z.value() * scale
    square_grows(a.value(), 1 << 127)
    square_grows(b.value(), 1 << 127)
    square_grows(c.value(), 1 << 127)
    square_grows(1 << 126, longest)
  }

  squared(a).plus(squared(b)).plus(squared(c))
}

// Returns the square root of n, rounded down. Its high half alone gives the first 96 bits, and one
// step of Newton's method then gives the answer or one more.
inline fn wide_root(n: U256) -> U128 {
  proved require 1 << 252 <= n.value() < 3 << 254
  claim never panics
  claim is_root(result.value(), n.value())

  first_bits = root.floor(n.high)
  below = first_bits.shl(32)
  proof {
    first_bits_are_near(n.value(), n.high.value(), first_bits.value())
    prove below.value() == first_bits.value() << 32
  }

  // The step is residual / (2 * below), with both cut down to fit one division.
  residual = n.minus(squared(below))
  cut = U128 { high: residual.high.low, low: residual.low.high }.shr(1)
  (step, _) = cut.high.div_wide(cut.low, below.high)
  proof step_is_near(n.value(), below.value(), below.high, cut.value(), step)
  candidate = below.wrapping_add(U128 { low: step })
  candidate.wrapping_sub(U128 { low: u64(n.less(squared(candidate))) })
}

inline fn squared(x: U128) -> U256 {
  claim result.value() == square(x.value())

  cross = u128.mul_wide(x.high, x.low)
  ends = U256 { high: u128.mul_wide(x.high, x.high), low: u128.mul_wide(x.low, x.low) }
  middle = U256 { high: cross.shr(63), low: U128 { high: cross.low <<% 1 } }
  proof {
    prove middle.value() == cross.value() << 65
    prove ends.value() + middle.value() == square(x.value())
  }

  ends.plus(middle)
}

inline fn U256.plus(self, other: U256) -> U256 {
  claim if @value() + other.value() < 1 << 256 { result.value() == @value() + other.value() }

  low = @low.wrapping_add(other.low)
  carry = U128 { low: u64(low.less(@low)) }
  U256 { high: @high.wrapping_add(other.high).wrapping_add(carry), low }
}

inline fn U256.minus(self, other: U256) -> U256 {
  claim if other.value() <= @value() { result.value() == @value() - other.value() }

  borrow = U128 { low: u64(@low.less(other.low)) }
  U256 {
    high: @high.wrapping_sub(other.high).wrapping_sub(borrow),
    low: @low.wrapping_sub(other.low),
  }
}

inline fn U256.less(self, other: U256) -> Bool {
  claim result == (@value() < other.value())

  @high.less(other.high) | ((@high == other.high) & @low.less(other.low))
}
