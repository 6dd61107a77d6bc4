// Why exp2's sums never wrap.
part of exponential

// Horner's rule gives its most at the end of a table step.
proof fn growth_fits(t: Int, k: Int) {
  require 0 <= t <= last_t(), 0 <= k <= 12
  decreases 12 - k
  claim 0 <= growth_recipe(t, k) <= growth_recipe(last_t(), k)
  claim k == 0 or coefficient(k - 1) + growth_recipe(last_t(), k) < 3 << 126

  if k < 12 {
    growth_fits(t, k + 1)
    mul_monotonic(t, last_t(), coefficient(k) + growth_recipe(t, k + 1))
  }
}

// The gain is the product of a power and a growth, less what its three roundings lose.
proof fn gain_is_near(power: Int, growth: Int) {
  require power >= 0, growth >= 0
  claim 0 <= gain_recipe(power, growth)
  claim 0 <= power * growth - (gain_recipe(power, growth) << 128) < 3 << 128

  word = 1 << 64
  prove power * growth
    == power * (growth / word) * word
      + (power / word) * (growth % word) * word
      + (power % word) * (growth % word)
}

// The mantissa keeps clear of 2^128, so it has room for the last rounding.
proof fn mantissa_fits(fraction: Int) {
  require 0 <= fraction < 1 << 64
  claim 0 <= mantissa_recipe(fraction) < (1 << 128) - (1 << 62)

  (i, t) = (fraction / (1 << 56), fraction % (1 << 56) * 256)
  power = step_powers[i].value()
  most = growth_recipe(last_t(), 0)
  growth_fits(t, 0)
  gain_is_near(power, growth_recipe(t, 0))
  prove power * ((1 << 136) + most) < ((1 << 128) - (1 << 62)) << 136 by { cases i }
}
