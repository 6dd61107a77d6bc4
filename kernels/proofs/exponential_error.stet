// Why exp2 is within 0.8 of a unit, and never decreases.
//
// Adding one unit to an exponent multiplies its true power by 2^(2^-64). The polynomial grows by so
// nearly the same factor that it's still close after all 2^56 units of a table step.
part of exponential

// The coefficients from k on, scaled so that Horner's rule on a count of units needs no rounding.
spec fn exact_from(k: Int) -> [Int] {
  require k >= 0
  decreases 12 - k

  if k >= 12 {
    []
  } else {
    [coefficient(k) * (1 << (56 * (11 - k)))] + exact_from(k + 1)
  }
}

spec fn exact_growth(n: Int, k: Int) -> Int {
  require k >= 0

  n * polynomials.value(exact_from(k), n)
}

// Each product that's rounded down loses less than 1.
proof fn rounding_loses_little(n: Int, k: Int) {
  spec place = 1 << (56 * (12 - k))

  require 0 <= n < 1 << 56, 0 <= k <= 12
  decreases 12 - k

  claim 0 <= exact_growth(n, k) - growth_recipe(n * 256, k) * place <= (12 - k) * place

  if k < 12 {
    next_place = 1 << (56 * (11 - k))
    rounding_loses_little(n, k + 1)
    growth_fits(n * 256, k + 1)
    product_loses_little(
      coefficient(k) + growth_recipe(n * 256, k + 1),
      exact_growth(n, k + 1) - growth_recipe(n * 256, k + 1) * next_place,
      n,
      next_place,
      11 - k,
    )
  }
}

proof fn product_loses_little(sum: Int, lost: Int, n: Int, place: Int, count: Int) {
  spec now_lost = n * (sum * place + lost) - sum * n * 256 / (1 << 64) * place * (1 << 56)

  require sum >= 0, 0 <= n < 1 << 56, place > 0, 0 <= lost <= count * place

  claim 0 <= now_lost <= (count + 1) * place * (1 << 56)

  cut = sum * n - sum * n * 256 / (1 << 64) * (1 << 56)
  prove 0 <= cut < 1 << 56
}

// 1 plus the exact polynomial, in units of 2^-808. It's moved by `slack` * 2^-136 in a whole step,
// and by its share of that in a part of one.
spec fn moved_polynomial(slack: Int) -> [Int] {
  [1 << 808] + polynomials.plus(exact_from(0), [slack * (1 << 616)])
}

spec fn height(p: [Int], n: Int) -> Ratio { ratio(polynomials.value(p, n), 1 << 808) }

spec fn curve(n: Int, slack: Int) -> Ratio { height(moved_polynomial(slack), n) }

proof fn curve_is_moved(n: Int, slack: Int) {
  claim curve(n, slack).n == (1 << 808) + exact_growth(n, 0) + slack * n * (1 << 616)

  polynomials.plus_adds(exact_from(0), [slack * (1 << 616)], n)
}

// 2^(2^-64) rounded down to 200 places, plus `extra` in the last of them.
spec fn unit_power(extra: Int) -> Ratio {
  ratio((1 << 200) + (0xb1_7217_f7d1_cf79_ac07 << 64) + 0x632f_9709_7e14_002d + extra, 1 << 200)
}

proof fn unit_power_is_right() {
  claim is_at_most_exp2(unit_power(0), ratio(1, 1 << 64))
  claim is_at_least_exp2(unit_power(1), ratio(1, 1 << 64))

  powers.seen_is_between(unit_power(0), 1, 64, unit_power(1))
}

proof fn curve_grows_with_power(n: Int) {
  require 0 <= n < 1 << 56
  claim curve(n, -16).n > 0
  claim curve(n + 1, -16).is_at_most(curve(n, -16).times(unit_power(0)))
  claim curve(n, 10).times(unit_power(1)).is_at_most(curve(n + 1, 10))

  (low, high) = (moved_polynomial(-16), moved_polynomial(10))
  polynomials.seen_is_below(1, [1], 1, low, 1 << 56, n)
  grows_by_at_most(low, unit_power(0), n)
  grows_by_at_least(high, unit_power(1), n)
}

proof fn grows_by_at_most(p: [Int], factor: Ratio, n: Int) {
  require 0 <= n <= 1 << 56
  require polynomials.is_seen_below(factor.d, polynomials.shifted(p), factor.n, p, 1 << 56)
  claim height(p, n + 1).is_at_most(height(p, n).times(factor))

  polynomials.seen_is_below(factor.d, polynomials.shifted(p), factor.n, p, 1 << 56, n)
  polynomials.shifted_moves(p, n)
}

proof fn grows_by_at_least(p: [Int], factor: Ratio, n: Int) {
  require 0 <= n <= 1 << 56
  require polynomials.is_seen_below(factor.n, p, factor.d, polynomials.shifted(p), 1 << 56)
  claim height(p, n).times(factor).is_at_most(height(p, n + 1))

  polynomials.seen_is_below(factor.n, p, factor.d, polynomials.shifted(p), 1 << 56, n)
  polynomials.shifted_moves(p, n)
}

proof fn curve_is_near(n: Int) {
  require 0 <= n <= 1 << 56
  decreases n
  claim is_at_most_exp2(curve(n, -16), ratio(n, 1 << 64))
  claim is_at_least_exp2(curve(n, 10), ratio(n, 1 << 64))

  if n == 0 { return }

  (before, unit, now) = (ratio(n - 1, 1 << 64), ratio(1, 1 << 64), ratio(n, 1 << 64))
  curve_is_near(n - 1)
  curve_grows_with_power(n - 1)
  unit_power_is_right()
  powers.lower_bounds_multiply(curve(n - 1, -16), before, unit_power(0), unit, curve(n, -16), now)
  powers.upper_bounds_multiply(curve(n - 1, 10), before, unit_power(1), unit, curve(n, 10), now)
}

// The rounded polynomial is at most 16 units of 2^-136 too high, and 22 too low.
proof fn growth_is_near(n: Int) {
  spec factor = (1 << 136) + growth_recipe(n * 256, 0)
  spec e = ratio(n, 1 << 64)

  require 0 <= n < 1 << 56

  claim is_at_most_exp2(ratio(factor - 16, 1 << 136), e)
  claim is_at_least_exp2(ratio(factor + 22, 1 << 136), e)

  curve_is_near(n)
  rounding_loses_little(n, 0)

  // The slack of a part of a step is no more than that of a whole one.
  curve_is_moved(n, -16)
  curve_is_moved(n, 10)
  powers.lower_bound_loosens(curve(n, -16), e, ratio(factor - 16, 1 << 136), e)
  powers.upper_bound_loosens(curve(n, 10), e, ratio(factor + 22, 1 << 136), e)
}

// Every entry of the table is correctly rounded.
proof fn power_is_near(i: Int) {
  spec power = step_powers[i].value()
  spec low = ratio(2 * power - 1, 1 << 128)
  spec high = ratio(2 * power + 1, 1 << 128)

  require 0 <= i < 256

  claim power >= 1 << 127
  claim is_at_most_exp2(low, ratio(i, 256)) and is_at_least_exp2(high, ratio(i, 256))

  prove every j in 0..256 {
    powers.is_seen_between(
      ratio(2 * step_powers[j].value() - 1, 1 << 128),
      j,
      8,
      ratio(2 * step_powers[j].value() + 1, 1 << 128),
    )
  }

  powers.seen_is_between(low, i, 8, high)
}

// The mantissa before it's rounded down, in units of 2^-135.
spec fn long_mantissa(fraction: Int) -> Int {
  require 0 <= fraction < 1 << 64

  power = step_powers[fraction / (1 << 56)].value()
  power * 256 + gain_recipe(power, growth_recipe(fraction % (1 << 56) * 256, 0))
}

// A long mantissa, plus some fifths of its unit.
spec fn moved(long: Int, fifths: Int) -> Ratio { ratio(5 * long + fifths, 5 << 135) }

// Whether it's within 153.6 of its units, which is 0.6 * 2^-127, of 2^(fraction * 2^-64).
spec fn is_long_mantissa(long: Int, fraction: Int) -> Bool {
  e = ratio(fraction, 1 << 64)
  is_at_most_exp2(moved(long, -768), e) and is_at_least_exp2(moved(long, 768), e)
}

proof fn mantissa_is_near(fraction: Int) {
  spec long = long_mantissa(fraction)

  require 0 <= fraction < 1 << 64

  claim long >= 1 << 135 and mantissa_recipe(fraction) == long / 256
  claim is_long_mantissa(long, fraction)

  (low, high, e) = (moved(long, -768), moved(long, 768), ratio(fraction, 1 << 64))
  (i, n) = (fraction / (1 << 56), fraction % (1 << 56))
  (power, growth) = (step_powers[i].value(), growth_recipe(n * 256, 0))
  power_is_near(i)
  growth_is_near(n)
  growth_fits(n * 256, 0)
  gain_is_near(power, growth)
  factor = (1 << 136) + growth
  (step, rest) = (ratio(i, 256), ratio(n, 1 << 64))
  powers.lower_bounds_multiply(
    ratio(2 * power - 1, 1 << 128),
    step,
    ratio(factor - 16, 1 << 136),
    rest,
    low,
    e,
  )
  powers.upper_bounds_multiply(
    ratio(2 * power + 1, 1 << 128),
    step,
    ratio(factor + 22, 1 << 136),
    rest,
    high,
    e,
  )
}

// The result is within 0.8 of a unit.
pub proof fn recipe_is_near(units: i128) {
  spec low = ratio(100 * recipe(units) - 80, 100 << 64)
  spec high = ratio(100 * recipe(units) + 80, 100 << 64)
  spec e = ratio(units, 1 << 64)

  require units < 63 << 64

  claim is_at_most_exp2(low, e) and is_at_least_exp2(high, e)

  whole = units >> 64
  if whole < -65 {
    powers.upper_bound_loosens(ratio(1, 1 << 65), ratio(-65, 1), high, e)
    return
  }

  // The result's unit is `place` of the long mantissa's.
  fraction = units - (whole << 64)
  long = long_mantissa(fraction)
  place = Int(2).power(71 - whole)
  mantissa_is_near(fraction)
  place_of_unit(62 - whole)

  // The recipe gives the nearest count of that unit.
  last_rounding_is_near(long, u128.pow2(62 - whole))
  powers.whole_exponent(71, 71 - whole)
  scaling_keeps_near(long, fraction, whole, place, recipe(units))
}

// Scaling by 2^whole leaves the mantissa's error at 0.3 of a unit or less, and rounding adds 0.5.
proof fn scaling_keeps_near(long: Int, fraction: Int, whole: Int, place: Int, rounded: Int) {
  spec scale = ratio(1 << 71, place)
  spec shift = ratio(whole, 1)
  spec low = ratio(100 * rounded - 80, 100 << 64)
  spec high = ratio(100 * rounded + 80, 100 << 64)
  spec e = ratio((whole << 64) + fraction, 1 << 64)

  require long >= 1 << 135, is_long_mantissa(long, fraction)
  require place >= 512, is_near(2 * rounded * place, 2 * long, place)
  require is_at_most_exp2(scale, shift), is_at_least_exp2(scale, shift)

  claim is_at_most_exp2(low, e) and is_at_least_exp2(high, e)

  part = ratio(fraction, 1 << 64)
  powers.lower_bounds_multiply(moved(long, -768), part, scale, shift, low, e)
  powers.upper_bounds_multiply(moved(long, 768), part, scale, shift, high, e)
}

pub proof fn recipe_is_exact(units: i128, whole: Int) {
  require -64 <= whole < 63, units == whole << 64
  claim recipe(units) == 1 << (whole + 64)

  prove units >> 64 == whole and mantissa_recipe(0) == 1 << 127

  pow2_is_power(62 - whole)
  shift_is_power(62 - whole)
  shift_of_sum(whole + 64, 62 - whole)
  quotient_is_exact(1 << 127, u128.pow2(62 - whole), 2 * (1 << (whole + 64)))
}

proof fn quotient_is_exact(n: Int, divisor: Int, quotient: Int) {
  require divisor > 0, quotient * divisor == n
  claim n / divisor == quotient
}

proof fn place_of_unit(shift: Int) {
  require 0 <= shift < 128
  claim Int(2).power(shift + 9) == 512 * u128.pow2(shift)
}

// Rounding down twice and then to nearest is the same as rounding to nearest once.
proof fn last_rounding_is_near(long: Int, divisor: Int) {
  require long >= 0, divisor >= 1
  claim is_near((long / 256 / divisor + 1) / 2 * 512 * divisor, long, 256 * divisor)
}

// One more unit in the exponent adds far more to the true mantissa than the errors can undo.
proof fn errors_are_outgrown(fraction: Int, long: Int, next_long: Int) {
  require long >= 1 << 135,
    is_long_mantissa(long, fraction),
    is_long_mantissa(next_long, fraction + 1)
  claim long <= next_long

  (now, next) = (ratio(fraction, 1 << 64), ratio(fraction + 1, 1 << 64))
  grown = moved(long, 768)
  unit_power_is_right()

  // Even the least that this mantissa could be grows past the most that it could be.
  powers.lower_bounds_multiply(
    moved(long, -768),
    now,
    unit_power(0),
    ratio(1, 1 << 64),
    grown,
    next,
  )
  powers.bounds_are_in_order(grown, next, moved(next_long, 768))
  numerators_are_in_order(grown, moved(next_long, 768))
}

proof fn numerators_are_in_order(x: Ratio, y: Ratio) {
  require x.d == y.d, x.is_at_most(y)
  claim x.n <= y.n
}

proof fn mantissa_grows(fraction: Int) {
  require 0 <= fraction < (1 << 64) - 1
  claim 0 <= mantissa_recipe(fraction) <= mantissa_recipe(fraction + 1)

  mantissa_is_near(fraction)
  mantissa_is_near(fraction + 1)
  errors_are_outgrown(fraction, long_mantissa(fraction), long_mantissa(fraction + 1))
}

proof fn grows_at_whole_number(whole: Int) {
  require -65 <= whole < 63
  claim recipe((whole << 64) - 1) <= recipe(whole << 64)
}

proof fn next_is_no_less(units: i128) {
  require units + 1 < 63 << 64
  claim recipe(units) <= recipe(units + 1)

  whole = units >> 64
  fraction = units - (whole << 64)
  if fraction == (1 << 64) - 1 {
    if whole >= -66 { grows_at_whole_number(whole + 1) }
  } else if whole >= -65 {
    prove (units + 1) >> 64 == whole
    mantissa_grows(fraction)
    place_of_unit(62 - whole)
  }
}

pub proof fn recipe_never_decreases(a: i128, b: i128) {
  require a <= b < 63 << 64
  decreases b - a
  claim recipe(a) <= recipe(b)

  if a < b {
    next_is_no_less(a)
    recipe_never_decreases(a + 1, b)
  }
}
