// Why log2 is within 0.62 of a unit.
//
// Adding 1 to t multiplies a = 2^72 + t by 1 + 1 / a, which adds about 1 / (a ln 2) to its true
// logarithm. The polynomial rises by so nearly the same that it's still close after all 2^64 of
// those. Each fact about a logarithm is stated as one about a power of two.
part of logarithm

// The coefficients from k on, scaled so that Horner's rule needs no rounding.
spec fn exact_from(k: Int) -> [Int] {
  require k >= 0
  decreases 8 - k

  if k >= 8 { return [] }
  [coefficients[k] * (1 << (64 * (7 - k)))] + polynomials.times(exact_from(k + 1), -1)
}

spec fn exact_sum(t: Int, k: Int) -> Int {
  require k >= 0

  t * polynomials.value(exact_from(k), t)
}

// Each product that's rounded is off by less than 1.
proof fn rounding_loses_little(t: Int, k: Int) {
  spec place = 1 << (64 * (8 - k))

  require 0 <= t < 1 << 64, 0 <= k <= 8
  decreases 8 - k

  claim is_near(exact_sum(t, k), sum_recipe(t, k) * place, (8 - k) * place)

  if k < 8 {
    next_place = 1 << (64 * (7 - k))
    lost = sum_recipe(t, k + 1) * next_place - exact_sum(t, k + 1)
    rounding_loses_little(t, k + 1)
    polynomials.times_multiplies(exact_from(k + 1), -1, t)
    prove exact_sum(t, k) == t * (coefficients[k] * next_place - exact_sum(t, k + 1))
    product_loses_little(coefficients[k] - sum_recipe(t, k + 1), lost, t, next_place, 7 - k)
  }
}

proof fn product_loses_little(sum: Int, lost: Int, t: Int, place: Int, count: Int) {
  spec now_lost = t * (sum * place + lost) - sum * t / (1 << 64) * place * (1 << 64)

  require 0 <= t < 1 << 64, place > 0, is_near(lost, 0, count * place)

  claim is_near(now_lost, 0, (count + 1) * place * (1 << 64))

  product_is_bounded(t, 1 << 64, lost, count * place)
}

// The exact polynomial, in units of 2^-583. It's moved by `slack` * 2^-71 in a whole step, and by
// its share of that in a part of one.
spec fn moved_polynomial(slack: Int) -> [Int] {
  [0] + polynomials.plus(exact_from(0), [slack * (1 << 448)])
}

spec fn fine(count: Int) -> Ratio { ratio(count, 1 << 583) }

spec fn curve(t: Int, slack: Int) -> Int { polynomials.value(moved_polynomial(slack), t) }

proof fn curve_is_moved(t: Int, slack: Int) {
  claim curve(t, slack) == exact_sum(t, 0) + slack * t * (1 << 448)

  polynomials.plus_adds(exact_from(0), [slack * (1 << 448)], t)
}

// ln 2 in units of 2^-80, rounded down.
spec fn ln_two_floor() -> Int { 0xb172_17f7_d1cf_79ab_c9e3 }

// A tiny power 2^e is at least 1 + e ln 2. Here e is cut to 151 places, which loses under 2^432 of
// the rise's units.
proof fn rise_is_enough(a: Int, rise: Int) {
  require a > 0, (rise - (1 << 432)) * a * ln_two_floor() >= 1 << 663
  claim is_at_most_exp2(ratio(a + 1, a), fine(rise))

  count = rise / (1 << 432)
  powers.seen_is_at_most(ratio((1 << 231) + ln_two_floor(), 1 << 231), 1, 151)
  powers.line_stays_below(1 << 231, ln_two_floor(), ratio(1, 1 << 151), count)
  mul_monotonic(rise - (1 << 432), count << 432, a)
  line = ratio((1 << 231) + count * ln_two_floor(), 1 << 231)
  powers.lower_bound_loosens(line, ratio(count, 1 << 151), ratio(a + 1, a), fine(rise))
}

// In the same way, 2^-e is at least 1 - e ln 2.
proof fn rise_is_not_too_much(a: Int, rise: Int) {
  require a > 0, 0 <= (rise + (1 << 432)) * (a + 1) * (ln_two_floor() + 1) <= 1 << 663
  claim is_at_least_exp2(ratio(a + 1, a), fine(rise))

  count = (rise + (1 << 432)) / (1 << 432)
  powers.seen_is_at_most(ratio((1 << 231) - ln_two_floor() - 1, 1 << 231), -1, 151)
  powers.line_stays_below(1 << 231, -ln_two_floor() - 1, ratio(-1, 1 << 151), count)
  mul_monotonic(count << 432, rise + (1 << 432), a + 1)
  line = ratio((1 << 231) - count * (ln_two_floor() + 1), 1 << 231)
  powers.lower_bound_loosens(line, ratio(-count, 1 << 151), ratio(a, a + 1), fine(-rise))
}

proof fn curve_rises_with_logarithm(t: Int) {
  spec factor = ratio((1 << 72) + t + 1, (1 << 72) + t)

  require 0 <= t < 1 << 64

  claim is_at_most_exp2(factor, fine(curve(t + 1, 5) - curve(t, 5)))
  claim is_at_least_exp2(factor, fine(curve(t + 1, -3) - curve(t, -3)))

  rises_by_enough(moved_polynomial(5), t)
  rises_by_no_more(moved_polynomial(-3), t)
}

proof fn rises_by_enough(p: [Int], t: Int) {
  spec weighted = polynomials.weighted_rise(p, -(1 << 432), 1 << 72)
  spec rise = polynomials.value(p, t + 1) - polynomials.value(p, t)

  require 0 <= t < 1 << 64
  require polynomials.is_seen_below(1 << 663, [1], ln_two_floor(), weighted, 1 << 64)

  claim is_at_most_exp2(ratio((1 << 72) + t + 1, (1 << 72) + t), fine(rise))

  polynomials.weighted_rise_is_right(p, -(1 << 432), 1 << 72, t)
  polynomials.seen_is_below(1 << 663, [1], ln_two_floor(), weighted, 1 << 64, t)
  rise_is_enough((1 << 72) + t, rise)
}

proof fn rises_by_no_more(p: [Int], t: Int) {
  spec weighted = polynomials.weighted_rise(p, 1 << 432, (1 << 72) + 1)
  spec rise = polynomials.value(p, t + 1) - polynomials.value(p, t)

  require 0 <= t < 1 << 64, polynomials.is_seen_below(0, [1], 1, weighted, 1 << 64)
  require polynomials.is_seen_below(ln_two_floor() + 1, weighted, 1 << 663, [1], 1 << 64)

  claim is_at_least_exp2(ratio((1 << 72) + t + 1, (1 << 72) + t), fine(rise))

  polynomials.weighted_rise_is_right(p, 1 << 432, (1 << 72) + 1, t)
  polynomials.seen_is_below(0, [1], 1, weighted, 1 << 64, t)
  polynomials.seen_is_below(ln_two_floor() + 1, weighted, 1 << 663, [1], 1 << 64, t)
  rise_is_not_too_much((1 << 72) + t, rise)
}

// The number that t stands for, which is from 1 to 1 + 1 / 256.
spec fn reduced(t: Int) -> Ratio { ratio((1 << 72) + t, 1 << 72) }

proof fn curve_is_near(t: Int) {
  require 0 <= t <= 1 << 64
  decreases t
  claim is_at_most_exp2(reduced(t), fine(curve(t, 5)))
  claim is_at_least_exp2(reduced(t), fine(curve(t, -3)))

  if t == 0 { return }

  curve_is_near(t - 1)
  curve_rises_with_logarithm(t - 1)
  rises_add_up(t - 1, curve(t - 1, -3), curve(t, -3), curve(t - 1, 5), curve(t, 5))
}

proof fn rises_add_up(t: Int, low: Int, next_low: Int, high: Int, next_high: Int) {
  spec factor = ratio((1 << 72) + t + 1, (1 << 72) + t)

  require t >= 0
  require is_at_most_exp2(reduced(t), fine(high)), is_at_most_exp2(factor, fine(next_high - high))
  require is_at_least_exp2(reduced(t), fine(low)), is_at_least_exp2(factor, fine(next_low - low))

  claim is_at_most_exp2(reduced(t + 1), fine(next_high))
  claim is_at_least_exp2(reduced(t + 1), fine(next_low))

  (now, next) = (reduced(t), reduced(t + 1))
  powers.lower_bounds_multiply(
    now,
    fine(high),
    factor,
    fine(next_high - high),
    next,
    fine(next_high),
  )
  powers.upper_bounds_multiply(now, fine(low), factor, fine(next_low - low), next, fine(next_low))
}

// A count of the sum's units.
spec fn coarse(count: Int) -> Ratio { ratio(count, 1 << 71) }

// The rounded polynomial is at most 11 units too high, and 14 too low, for all that was cut to t.
proof fn sum_is_near(t: Int) {
  spec sum = sum_recipe(t, 0)

  require 0 <= t < 1 << 64

  claim is_at_least_exp2(reduced(t), coarse(sum - 11))
  claim is_at_most_exp2(reduced(t + 1), coarse(sum + 14))

  curve_is_near(t)
  rounding_loses_little(t, 0)
  curve_is_moved(t, 5)
  curve_is_moved(t, -3)
  powers.upper_bound_loosens(reduced(t), fine(curve(t, -3)), reduced(t), coarse(sum - 11))
  powers.lower_bound_loosens(reduced(t), fine(curve(t, 5)), reduced(t), coarse(sum + 13))
  powers.seen_is_at_most(reduced(1), 1, 71)
  powers.lower_bounds_multiply(
    reduced(t),
    coarse(sum + 13),
    reduced(1),
    coarse(1),
    reduced(t + 1),
    coarse(sum + 14),
  )
}

// Whether squaring shows that an entry's logarithm, less its half unit, is within 1 of the truth.
spec fn is_seen_near(step: Step) -> Bool {
  step.reciprocal > 0
    and powers.is_seen_at_most(ratio(1 << 63, step.reciprocal), step.logarithm.value() - 63, 71)
    and powers.is_seen_at_most(ratio(step.reciprocal, 1 << 63), 65 - step.logarithm.value(), 71)
}

// If an entry is wrong, the prover searches here for many minutes before it gives up. The test of
// the tables in logarithm.tests fails at once, so run that first.
proof fn table_is_near() {
  claim every i in 0..256 { is_seen_near(steps[i]) }
}

// An entry is bounded from both sides.
proof fn entry_is_near(step: Step) {
  spec start = ratio(1 << 63, step.reciprocal)
  spec entry = step.logarithm.value() - 64

  require is_seen_near(step)

  claim is_at_most_exp2(start, coarse(entry + 1)) and is_at_least_exp2(start, coarse(entry - 1))

  powers.seen_is_at_most(start, entry + 1, 71)
  powers.seen_is_at_most(ratio(start.d, start.n), 1 - entry, 71)
}

// Cutting t to a word puts m * c between the numbers that t and t + 1 stand for.
proof fn parts_add_up(m: Int, reciprocal: Int, entry: Int, t: Int, sum: Int) {
  spec start = ratio(1 << 63, reciprocal)
  spec x = ratio(m, 1 << 127)
  spec low = coarse(entry + sum - 15)
  spec high = coarse(entry + sum + 15)

  require m > 0, reciprocal > 0, t >= 0, t == m * reciprocal / (1 << 118) - (1 << 72)
  require is_at_least_exp2(start, coarse(entry - 1)), is_at_most_exp2(start, coarse(entry + 1))
  require is_at_least_exp2(reduced(t), coarse(sum - 11))
  require is_at_most_exp2(reduced(t + 1), coarse(sum + 14))

  claim is_at_least_exp2(x, low) and is_at_most_exp2(x, high)

  powers.lower_bounds_multiply(start, coarse(entry + 1), reduced(t + 1), coarse(sum + 14), x, high)
  powers.upper_bounds_multiply(start, coarse(entry - 1), reduced(t), coarse(sum - 11), x, low)
}

// The sum is within 15 of its units, once the half unit is taken off.
proof fn fraction_is_near(m: Int) {
  spec x = ratio(m, 1 << 127)

  require 1 << 127 <= m < 1 << 128

  claim fraction_recipe(m) >= 0
  claim is_at_least_exp2(x, coarse(fraction_recipe(m) - 79))
  claim is_at_most_exp2(x, coarse(fraction_recipe(m) - 49))

  step = steps[u8.wrap(m / (1 << 119))]
  t = m * step.reciprocal / (1 << 118) - (1 << 72)
  step_fits(m)
  table_is_near()
  sum_fits(t, 0)

  // The entry and the polynomial are each near their share of the logarithm.
  entry_is_near(step)
  sum_is_near(t)
  parts_add_up(m, step.reciprocal, step.logarithm.value() - 64, t, sum_recipe(t, 0))
}

// The result is within 0.62 of a unit.
pub proof fn recipe_is_near(bits: U128) {
  spec x = ratio(bits.value(), 1 << 64)
  spec low = ratio(100 * recipe(bits) - 62, 100 << 64)
  spec high = ratio(100 * recipe(bits) + 62, 100 << 64)

  require bits != u128.zero

  claim is_at_least_exp2(x, low) and is_at_most_exp2(x, high)

  zeros = bits.leading_zeros()
  m = bits.value() * u128.pow2(zeros)
  leading_zeros_fit(bits)
  pow2_is_power(zeros)
  fraction_is_near(m)
  powers.whole_exponent(63, zeros)
  (mantissa, scale, whole) =
    (ratio(m, 1 << 127), ratio(1 << 63, u128.pow2(zeros)), ratio(63 - zeros, 1))
  powers.lower_bounds_multiply(mantissa, coarse(fraction_recipe(m) - 49), scale, whole, x, high)
  powers.upper_bounds_multiply(mantissa, coarse(fraction_recipe(m) - 79), scale, whole, x, low)
}

// A power of two has a mantissa of 1, whose logarithm comes out as 0.
pub proof fn recipe_is_exact(bits: U128, shift: Int) {
  require 0 <= shift < 128, bits.value() == 1 << shift
  claim recipe(bits) == (shift - 64) << 64

  zeros = bits.leading_zeros()
  leading_zeros_fit(bits)
  pow2_is_power(zeros)
  shift_is_power(zeros)
  shift_of_sum(shift, zeros)
  only_top_bit(shift + zeros)
  prove bits.value() * u128.pow2(zeros) == 1 << 127
  prove fraction_recipe(1 << 127) == 64
}

proof fn only_top_bit(n: Int) {
  require n >= 0, 1 << 127 <= 1 << n < 1 << 128
  claim n == 127

  shift_is_power(n)

  // A lower exponent gives too little, and a higher one too much.
  power_grows_with_exponent(2, n, 126)
  power_grows_with_exponent(2, 128, n)
}
