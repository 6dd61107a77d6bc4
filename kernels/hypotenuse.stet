// The square root of a sum of three squares. The sum is kept exactly, in 256 bits, so it can't
// overflow or lose a short vector.
import u128 { U128 }
import ./root

type U256 { high: U128, low: U128 }

// Returns the square root of x^2 + y^2 + z^2 rounded down, or none if a part needs all 128 bits.
pub inline fn floor(x: U128, y: U128, z: U128) -> U128? {
  zeros = min(x.leading_zeros(), min(y.leading_zeros(), z.leading_zeros()))
  if zeros == 0 { return none }
  if zeros == 128 { return u128.zero }

  // Scaling the parts scales the root. The longest gets 127 bits, which leaves room for the sum.
  shift = zeros - 1
  sum = squared(x.shl(shift)).plus(squared(y.shl(shift))).plus(squared(z.shl(shift)))
  wide_root(sum).shr(shift)
}

// Returns the square root of n, rounded down. Its high half alone gives the first 96 bits, and one
// step of Newton's method then gives the answer or one more.
inline fn wide_root(n: U256) -> U128 {
  below = root.floor(n.high).shl(32)

  // The step is residual / (2 * below), with both cut down to fit one division.
  residual = n.minus(squared(below))
  cut = U128 { high: residual.high.low, low: residual.low.high }.shr(1)
  (step, _) = cut.high.div_wide(cut.low, below.high)
  candidate = below.wrapping_add(U128 { low: step })
  candidate.wrapping_sub(U128 { low: u64(n.less(squared(candidate))) })
}

inline fn squared(x: U128) -> U256 {
  cross = u128.mul_wide(x.high, x.low)
  U256 { high: u128.mul_wide(x.high, x.high), low: u128.mul_wide(x.low, x.low) }.plus(U256 {
    high: cross.shr(63),
    low: U128 { high: cross.low <<% 1 },
  })
}

inline fn U256.plus(self, other: U256) -> U256 {
  low = @low.wrapping_add(other.low)
  carry = U128 { low: u64(low.less(@low)) }
  U256 { high: @high.wrapping_add(other.high).wrapping_add(carry), low }
}

inline fn U256.minus(self, other: U256) -> U256 {
  borrow = U128 { low: u64(@low.less(other.low)) }
  U256 {
    high: @high.wrapping_sub(other.high).wrapping_sub(borrow),
    low: @low.wrapping_sub(other.low),
  }
}

inline fn U256.less(self, other: U256) -> Bool {
  @high.less(other.high) | ((@high == other.high) & @low.less(other.low))
}
