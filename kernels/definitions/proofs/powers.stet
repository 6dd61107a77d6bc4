// The laws of powers of two, and a way to confirm a bound on one by working it out.
part of powers

pub spec fn Ratio.times(self, other: Ratio) -> Ratio { ratio(@n * other.n, @d * other.d) }

pub spec fn Ratio.plus(self, other: Ratio) -> Ratio {
  ratio(@n * other.d + other.n * @d, @d * other.d)
}

pub spec fn Ratio.is_at_most(self, other: Ratio) -> Bool { @n * other.d <= other.n * @d }

// Any two powers whose exponents differ by e.n will do in the definition.
proof fn either_side(x: Ratio, e: Ratio, left: Int, right: Int) {
  require x.n > 0, left >= 0, right >= 0, right - left == e.n
  claim is_at_most_exp2(x, e)
    == (x.n.power(e.d) * Int(2).power(left) <= x.d.power(e.d) * Int(2).power(right))

  shared = min(left, right)
  power_of_sum(2, max(-e.n, 0), shared)
  power_of_sum(2, max(e.n, 0), shared)
}

proof fn products_keep_order(a: Int, b: Int, c: Int, d: Int) {
  require 0 <= a <= b, 0 <= c <= d
  claim a * c <= b * d
}

proof fn powers_keep_order(a: Int, b: Int, k: Int) {
  require a > 0, b > 0, k > 0
  decreases k
  claim (a.power(k) <= b.power(k)) == (a <= b)

  if k > 1 { powers_keep_order(a, b, k - 1) }
}

// It doesn't matter how the exponent is written.
proof fn exponent_rescales(x: Ratio, e: Ratio, k: Int) {
  require x.n > 0, k > 0
  claim is_at_most_exp2(x, ratio(e.n * k, e.d * k)) == is_at_most_exp2(x, e)

  (left, right) = (max(-e.n, 0), max(e.n, 0))
  side_rescales(x.n, e.d, left, k)
  side_rescales(x.d, e.d, right, k)
  powers_keep_order(x.n.power(e.d) * Int(2).power(left), x.d.power(e.d) * Int(2).power(right), k)
}

proof fn side_rescales(n: Int, q: Int, p: Int, k: Int) {
  require q >= 0, p >= 0, k >= 0
  claim (n.power(q) * Int(2).power(p)).power(k) == n.power(q * k) * Int(2).power(p * k)

  power_of_product(n.power(q), Int(2).power(p), k)
  power_of_power(n, q, k)
}

proof fn numerators_add(x: Ratio, p: Int, y: Ratio, r: Int, q: Int) {
  require x.n > 0, y.n > 0, q > 0, is_at_most_exp2(x, ratio(p, q)), is_at_most_exp2(y, ratio(r, q))
  claim is_at_most_exp2(x.times(y), ratio(p + r, q))

  (p_left, p_right, r_left, r_right) = (max(-p, 0), max(p, 0), max(-r, 0), max(r, 0))
  either_side(x, ratio(p, q), p_left, p_right)
  either_side(y, ratio(r, q), r_left, r_right)
  either_side(x.times(y), ratio(p + r, q), p_left + r_left, p_right + r_right)
  sides_multiply(x.n, p_left, y.n, r_left, q)
  sides_multiply(x.d, p_right, y.d, r_right, q)
  products_keep_order(
    x.n.power(q) * Int(2).power(p_left),
    x.d.power(q) * Int(2).power(p_right),
    y.n.power(q) * Int(2).power(r_left),
    y.d.power(q) * Int(2).power(r_right),
  )
}

proof fn sides_multiply(a: Int, p: Int, b: Int, r: Int, q: Int) {
  require p >= 0, r >= 0
  claim (a * b).power(q) * Int(2).power(p + r)
    == (a.power(q) * Int(2).power(p)) * (b.power(q) * Int(2).power(r))

  power_of_product(a, b, q)
  power_of_sum(2, p, r)
}

// 2^0 is 1.
proof fn zero_exponent(x: Ratio, q: Int) {
  require x.n > 0, q > 0
  claim is_at_most_exp2(x, ratio(0, q)) == (x.n <= x.d)

  powers_keep_order(x.n, x.d, q)
}

// A whole power is exact.
pub proof fn whole_exponent(up: Int, down: Int) {
  spec x = ratio(Int(2).power(up), Int(2).power(down))

  require up >= 0, down >= 0

  claim is_at_most_exp2(x, ratio(up - down, 1)) and is_at_least_exp2(x, ratio(up - down, 1))

  either_side(x, ratio(up - down, 1), down, up)
  either_side(ratio(x.d, x.n), ratio(down - up, 1), up, down)
}

// If x <= 2^e, the same goes for a smaller number and a larger exponent.
pub proof fn lower_bound_loosens(x: Ratio, e: Ratio, y: Ratio, f: Ratio) {
  require is_at_most_exp2(x, e), y.is_at_most(x), e.is_at_most(f)
  claim is_at_most_exp2(y, f)

  if y.n <= 0 { return }

  exponent_rescales(x, e, f.d)
  exponent_rescales(y, f, e.d)
  numerator_loosens(x, e.n * f.d, y, f.n * e.d, e.d * f.d)
}

proof fn numerator_loosens(x: Ratio, p: Int, y: Ratio, r: Int, q: Int) {
  require x.n > 0, y.n > 0, q > 0, is_at_most_exp2(x, ratio(p, q)), y.is_at_most(x), p <= r
  claim is_at_most_exp2(y, ratio(r, q))

  (left, right) = (max(-p, 0), max(p, 0))
  either_side(x, ratio(p, q), left, right)
  either_side(y, ratio(r, q), left, right + r - p)
  powers_keep_order(y.n * x.d, x.n * y.d, q)
  power_of_product(y.n, x.d, q)
  power_of_product(x.n, y.d, q)
  power_grows_with_exponent(2, right, right + r - p)
  order_carries_over(
    x.n.power(q),
    x.d.power(q),
    y.n.power(q),
    y.d.power(q),
    Int(2).power(left),
    Int(2).power(right),
  )
}

proof fn order_carries_over(a: Int, b: Int, c: Int, d: Int, left: Int, right: Int) {
  require b > 0, d > 0, left > 0, a * left <= b * right, c * b <= a * d
  claim c * left <= d * right
}

// If x >= 2^e, the same goes for a larger number and a smaller exponent.
pub proof fn upper_bound_loosens(x: Ratio, e: Ratio, y: Ratio, f: Ratio) {
  require is_at_least_exp2(x, e), x.is_at_most(y), f.is_at_most(e)
  claim is_at_least_exp2(y, f)

  lower_bound_loosens(ratio(x.d, x.n), ratio(-e.n, e.d), ratio(y.d, y.n), ratio(-f.n, f.d))
}

// 2^e * 2^f is 2^(e + f), so z <= x * y <= 2^g.
pub proof fn lower_bounds_multiply(x: Ratio, e: Ratio, y: Ratio, f: Ratio, z: Ratio, g: Ratio) {
  require x.n > 0, y.n > 0, is_at_most_exp2(x, e), is_at_most_exp2(y, f)
  require z.is_at_most(x.times(y)), e.plus(f).is_at_most(g)
  claim is_at_most_exp2(z, g)

  exponent_rescales(x, e, f.d)
  exponent_rescales(y, f, e.d)
  numerators_add(x, e.n * f.d, y, f.n * e.d, e.d * f.d)
  lower_bound_loosens(x.times(y), e.plus(f), z, g)
}

// The same from above, so z >= x * y >= 2^g.
pub proof fn upper_bounds_multiply(x: Ratio, e: Ratio, y: Ratio, f: Ratio, z: Ratio, g: Ratio) {
  require is_at_least_exp2(x, e), is_at_least_exp2(y, f)
  require x.times(y).is_at_most(z), g.is_at_most(e.plus(f))
  claim is_at_least_exp2(z, g)

  lower_bounds_multiply(
    ratio(x.d, x.n),
    ratio(-e.n, e.d),
    ratio(y.d, y.n),
    ratio(-f.n, f.d),
    ratio(z.d, z.n),
    ratio(-g.n, g.d),
  )
}

// If x <= 2^e <= y, then x <= y.
pub proof fn bounds_are_in_order(x: Ratio, e: Ratio, y: Ratio) {
  require is_at_most_exp2(x, e), is_at_least_exp2(y, e)
  claim x.is_at_most(y)

  if x.n > 0 {
    numerators_add(x, e.n, ratio(y.d, y.n), -e.n, e.d)
    zero_exponent(x.times(ratio(y.d, y.n)), e.d)
  }
}

// Whether x <= 2^(p / 2^bits) can be seen by squaring x that many times. The prover works this out
// for a constant x from 1/2 to 2, which is how the tables are checked.
pub spec fn is_seen_at_most(x: Ratio, p: Int, bits: Int) -> Bool {
  require bits >= 0

  doublings = Int(x.n < x.d)
  scaled = (x.n * (1 + doublings) * one() + x.d - 1) / x.d
  x.n > 0 and 0 < scaled <= 2 * one() and log2_ceiling(scaled, bits) - doublings * (1 << bits) <= p
}

// Whether low <= 2^(p / 2^bits) <= high can be seen in that way.
pub spec fn is_seen_between(low: Ratio, p: Int, bits: Int, high: Ratio) -> Bool {
  require bits >= 0

  is_seen_at_most(low, p, bits) and high.n > 0 and is_seen_at_most(ratio(high.d, high.n), -p, bits)
}

// The squares are rounded up to this many places.
spec fn one() -> Int { 1 << 256 }

// Squaring doubles a logarithm, so each square of a number from 1 to 2 shows one more bit of it.
spec fn log2_ceiling(scaled: Int, bits: Int) -> Int {
  decreases bits

  if bits <= 0 { return Int(scaled > one()) }
  squared = (scaled * scaled + one() - 1) / one()
  if squared <= 2 * one() { return log2_ceiling(squared, bits - 1) }
  (1 << (bits - 1)) + log2_ceiling((squared + 1) / 2, bits - 1)
}

proof fn ceiling_is_above(scaled: Int, bits: Int) {
  spec x = ratio(scaled, one())
  spec p = log2_ceiling(scaled, bits)

  require 0 < scaled <= 2 * one(), bits >= 0
  decreases bits

  claim is_at_most_exp2(x, ratio(p, 1 << bits))

  if bits == 0 { return }

  q = 1 << (bits - 1)
  squared = (scaled * scaled + one() - 1) / one()
  prove 0 < scaled * scaled <= 4 * one() * one()
  halvings = Int(squared > 2 * one())
  next = if squared <= 2 * one() { squared } else { (squared + 1) / 2 }
  ceiling_is_above(next, bits - 1)
  whole_exponent(halvings, 0)
  prove p == halvings * q + log2_ceiling(next, bits - 1)
  lower_bounds_multiply(
    ratio(next, one()),
    ratio(log2_ceiling(next, bits - 1), q),
    ratio(1 + halvings, 1),
    ratio(halvings, 1),
    x.times(x),
    ratio(p, q),
  )
  root_halves_exponent(x, p, q)
}

proof fn root_halves_exponent(x: Ratio, p: Int, q: Int) {
  require x.n > 0, q > 0, is_at_most_exp2(x.times(x), ratio(p, q))
  claim is_at_most_exp2(x, ratio(p, 2 * q))

  either_side(x.times(x), ratio(p, q), max(-p, 0), max(p, 0))
  power_of_product(x.n, x.n, q)
  power_of_product(x.d, x.d, q)
  power_of_sum(x.n, q, q)
  power_of_sum(x.d, q, q)
}

// What's seen by squaring is true.
pub proof fn seen_is_at_most(x: Ratio, p: Int, bits: Int) {
  require bits >= 0, is_seen_at_most(x, p, bits)
  claim is_at_most_exp2(x, ratio(p, 1 << bits))

  doublings = Int(x.n < x.d)
  scaled = (x.n * (1 + doublings) * one() + x.d - 1) / x.d
  prove x.n * (1 + doublings) * one() <= scaled * x.d
  ceiling_is_above(scaled, bits)
  lower_bounds_multiply(
    ratio(scaled, one()),
    ratio(log2_ceiling(scaled, bits), 1 << bits),
    ratio(1, 1 + doublings),
    ratio(-doublings, 1),
    x,
    ratio(p, 1 << bits),
  )
}

pub proof fn seen_is_between(low: Ratio, p: Int, bits: Int, high: Ratio) {
  require bits >= 0, is_seen_between(low, p, bits, high)
  claim is_at_most_exp2(low, ratio(p, 1 << bits)) and is_at_least_exp2(high, ratio(p, 1 << bits))

  // The upper bound is a lower bound on the inverse.
  seen_is_at_most(low, p, bits)
  seen_is_at_most(ratio(high.d, high.n), -p, bits)
}

// Bernoulli's inequality: 1 + k * rise <= (1 + rise)^k, so it's at most the kth power of a bound.
pub proof fn line_stays_below(d: Int, rise: Int, e: Ratio, k: Int) {
  require d > 0, d + rise > 0, k >= 0, is_at_most_exp2(ratio(d + rise, d), e)
  decreases k
  claim is_at_most_exp2(ratio(d + k * rise, d), ratio(k * e.n, e.d))

  (now, before) = (ratio(d + k * rise, d), ratio(d + (k - 1) * rise, d))
  if k > 0 and now.n > 0 {
    line_stays_below(d, rise, e, k - 1)
    lower_bounds_multiply(
      before,
      ratio((k - 1) * e.n, e.d),
      ratio(d + rise, d),
      e,
      now,
      ratio(k * e.n, e.d),
    )
  }
}
