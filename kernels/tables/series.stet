// Power series on big numbers, from which the build works out the kernels' tables. Nothing here
// runs in a built program.
import big { Nat }
import u128 { U128 }

// A Nat here counts units of 2^-precision. That's 24 bits finer than any table needs, which is far
// more than a series loses by rounding each term down.
pub const precision = 160

pub fn one() -> Nat { Nat.from_u64(1).shl(precision) }

pub fn ln_two() -> Nat { ln_ratio(2, 1) }

// Returns ln(n / d), which is 2 (s + s^3 / 3 + s^5 / 5 + ...) for s = (n - d) / (n + d).
pub fn ln_ratio(n: u64, d: u64) -> Nat {
  require 0 < d <= n

  s = divide(Nat.from_u64(n - d), Nat.from_u64(n).add(Nat.from_u64(d)))
  s_squared = multiply(s, s)
  var sum = Nat.zero(), power = s, exponent: u64 = 1
  while not power.is_zero() {
    sum = sum.add(divide_by(power, exponent))
    power = multiply(power, s_squared)
    exponent += 2
  }

  sum.shl(1)
}

// Returns the terms of the series for e^x, from the constant 1 to the last that isn't 0.
pub fn exponential_terms(x: Nat) -> List<Nat> {
  var terms = List<Nat>(), term = one()
  while not term.is_zero() {
    terms.push(term)
    term = divide_by(multiply(term, x), u64(terms.size))
  }

  terms
}

// Returns the cosine of x radians, which has to be less than a right angle.
pub fn cosine(x: Nat) -> Nat {
  var added = Nat.zero(), taken = Nat.zero()
  for k, term in exponential_terms(x) {
    if k % 4 == 0 { added = added.add(term) }
    if k % 4 == 2 { taken = taken.add(term) }
  }

  added.checked_sub(taken) else panic("the cosine of an acute angle is positive")
}

// Returns 2 pi.
pub fn tau() -> Nat { arctangent(1, 1).shl(3) }

// Returns the arctangent of n / d in radians, by Euler's series, whose terms are all positive.
pub fn arctangent(n: u64, d: u64) -> Nat {
  require 0 < d <= 256, n <= d

  norm = n * n + d * d
  var sum = Nat.zero(), term = divide(Nat.from_u64(n * d), Nat.from_u64(norm)), k: u64 = 0
  while not term.is_zero() {
    sum = sum.add(term)
    k += 2
    term = divide_by(term.mul(Nat.from_u64(k * n * n)), (k + 1) * norm)
  }

  sum
}

pub fn multiply(a: Nat, b: Nat) -> Nat { a.mul(b).shr(precision) }

pub fn divide(a: Nat, b: Nat) -> Nat { whole_quotient(a.shl(precision), b) }

pub fn divide_by(a: Nat, n: u64) -> Nat { whole_quotient(a, Nat.from_u64(n)) }

// Returns the nearest count of units of 2^-places.
pub fn rounded(x: Nat, places: Size) -> U128 {
  require places < precision

  count = x.shr(precision - places - 1).add(Nat.from_u64(1)).shr(1)
  bytes = count.padded_bytes(16) else panic("a table's entry fits in 128 bits")
  U128 { high: bytes.load_be64(0), low: bytes.load_be64(8) }
}

// The same, for a count that fits in a word.
pub fn rounded_word(x: Nat, places: Size) -> u64 {
  require places < precision

  count = rounded(x, places)
  if count.high != 0 { panic("a table's entry fits in 64 bits") }
  count.low
}

fn whole_quotient(a: Nat, b: Nat) -> Nat {
  (a.div_rem(b) else panic("no series divides by zero")).quotient
}
