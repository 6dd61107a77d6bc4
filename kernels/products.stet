// A product of signed 64.64 numbers, or the sum of two, worked out exactly and rounded once.
import u128 { U128 }
import ./definitions/rounding { is_nearest, nearest_fits }

// A product in units of 2^-128. Only its whole part is signed.
type Product { whole: i128, fraction: u64, tail: u64 }

spec fn Product.value(self) -> Int { @whole * (1 << 128) + @fraction * (1 << 64) + @tail }

// Half of a result's unit. Adding it before the tail is cut off rounds to nearest, with ties up.
const half_unit: u64 = 1 << 63

// Returns a * b / 2^64 rounded to nearest, with ties to even, or none if that doesn't fit.
pub inline fn nearest(a: i128, b: i128) -> i128? {
  claim never panics
  claim (result is not none) == nearest_fits(a * b, 1 << 64)
  claim if result is some(units) { is_nearest(units, a * b, 1 << 64) }

  without_tail(product(a, b, plus: half_unit))
}

// The same, for (a * b + c * d) / 2^64.
pub inline fn nearest_sum(a: i128, b: i128, c: i128, d: i128) -> i128? {
  proved require -(1 << 64) <= b <= 1 << 64, -(1 << 64) <= d <= 1 << 64
  claim never panics
  claim (result is not none) == nearest_fits(a * b + c * d, 1 << 64)
  claim if result is some(units) { is_nearest(units, a * b + c * d, 1 << 64) }

  (first, second) = (product(a, b, plus: 0), product(c, d, plus: 0))
  tails = i128(first.tail) + second.tail + half_unit
  fractions = i128(first.fraction) + second.fraction + (tails >> 64)
  without_tail(Product {
    whole: first.whole + second.whole + (fractions >> 64),
    fraction: u64.wrap(fractions),
    tail: u64.wrap(tails),
  })
}

// Finishes rounding a product that has had `half_unit` added, or returns none if it doesn't fit.
inline fn without_tail(raised: Product) -> i128? {
  spec exact = raised.value() - half_unit

  claim never panics
  claim (result is not none) == nearest_fits(exact, 1 << 64)
  claim if result is some(units) { is_nearest(units, exact, 1 << 64) }

  whole = try Int.of(raised.whole)
  var fraction = raised.fraction
  if raised.tail == 0 { fraction &= ~1 }  // It was a tie, so an odd answer goes back down.
  (i128(whole) << 64) + fraction
}

// Returns a * b + plus, by long multiplication on two words. Only the high words are signed, so it
// needs no branch on the signs. `plus` goes in here because it can then share the carries.
inline fn product(a: i128, b: i128, plus: u64) -> Product {
  claim never panics
  claim result.value() == a * b + plus

  (a_high, a_low) = (Int(a >> 64), u64.wrap(a))
  (b_high, b_low) = (Int(b >> 64), u64.wrap(b))
  lowest = u128.mul_wide(a_low, b_low).wrapping_add(U128 { low: plus })
  first_cross = multiply_add(a_high, b_low, lowest.high)
  second_cross = multiply_add(b_high, a_low, u64.wrap(first_cross))
  Product {
    whole: i128(a_high) * b_high + (first_cross >> 64) + (second_cross >> 64),
    fraction: u64.wrap(second_cross),
    tail: lowest.low,
  }
}

// One cross term of a long multiplication. It's a function so that a caller's `claim never panics`
// can use these claims. Showing that the sum fits takes minutes amid the facts of a long frame.
inline fn multiply_add(high: Int, low: u64, carry: u64) -> i128 {
  claim never panics
  claim result == high * low + carry

  i128(high) * low + carry
}
