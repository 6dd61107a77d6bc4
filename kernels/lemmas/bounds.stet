// Words and lemmas for the kernels' proofs about errors.
import u128 { U128 }

// Whether `a` and `b` are at most `gap` apart.
pub spec fn is_near(a: Int, b: Int, gap: Int) -> Bool { -gap <= a - b <= gap }

pub spec fn square(n: Int) -> Int { n * n }

pub proof fn product_is_bounded(a: Int, a_limit: Int, b: Int, b_limit: Int) {
  require -a_limit <= a <= a_limit, -b_limit <= b <= b_limit
  claim -a_limit * b_limit <= a * b <= a_limit * b_limit
}

pub proof fn square_grows(a: Int, b: Int) {
  require 0 <= a <= b
  claim square(a) <= square(b)
  claim if a < b { square(a) < square(b) }
}

// Shifting out the leading zeros sets the top bit, and loses nothing.
pub proof fn leading_zeros_fit(x: U128) {
  require x != u128.zero
  claim 0 <= x.leading_zeros() < 128
  claim 1 << 127 <= x.value() * u128.pow2(x.leading_zeros()) < 1 << 128 by {
    cases x.leading_zeros()
  }
}

// The powers in a U128's claims are the usual ones.
pub proof fn pow2_is_power(n: Int) {
  require 0 <= n < 128
  claim u128.pow2(n) == Int(2).power(n)
}
