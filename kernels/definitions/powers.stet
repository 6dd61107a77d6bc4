// Compares fractions with true powers of two, for the claims about log2 and exp2.
//
// Such a power is seldom a fraction, but n / d <= 2^(p / q) just when (n / d)^q <= 2^p. Those
// integers are far too large to work out, but a proof never has to.

part proofs/powers

pub spec data Ratio { n: Int, d: Int } where d > 0

pub spec fn ratio(n: Int, d: Int) -> Ratio {
  require d > 0

  Ratio { n, d }
}

// Whether x <= 2^e.
pub spec fn is_at_most_exp2(x: Ratio, e: Ratio) -> Bool {
  opaque

  x.n <= 0
    or x.n.power(e.d) * Int(2).power(max(-e.n, 0)) <= x.d.power(e.d) * Int(2).power(max(e.n, 0))
}

// Whether x >= 2^e, which is to say that 1 / x <= 2^-e.
pub spec fn is_at_least_exp2(x: Ratio, e: Ratio) -> Bool {
  x.n > 0 and is_at_most_exp2(ratio(x.d, x.n), ratio(-e.n, e.d))
}

// The definitions put the square root of 2 where it should be, and its inverse too.
pub proof fn known_powers() {
  claim is_at_most_exp2(ratio(141, 100), ratio(1, 2))
  claim not is_at_most_exp2(ratio(142, 100), ratio(1, 2))
  claim is_at_least_exp2(ratio(71, 100), ratio(-1, 2))
  claim not is_at_least_exp2(ratio(70, 100), ratio(-1, 2))
}
