// Why log2's sums never wrap.
part of logarithm

// A step's reciprocal takes each of its mantissas to between 1 and 1 + 1 / 256.
proof fn step_fits(m: Int) {
  spec step = steps[u8.wrap(m / (1 << 119))]

  require 1 << 127 <= m < 1 << 128

  claim 1 << 190 <= m * step.reciprocal < 257 << 182
  claim step.logarithm.value() < 1 << 71

  i = m / (1 << 119) - 256
  prove (256 + i) * steps[i].reciprocal >= 1 << 71
      and (257 + i) * steps[i].reciprocal <= 257 << 63
      and steps[i].logarithm.value() < 1 << 71 by {
    cases i
  }

  mul_monotonic((256 + i) << 119, m, step.reciprocal)
  mul_monotonic(m + 1, (257 + i) << 119, step.reciprocal)
}

// Each partial sum is below the coefficient that it's next taken from.
proof fn sum_fits(t: Int, k: Int) {
  require 0 <= t < 1 << 64, 0 <= k < 8
  decreases 8 - k
  claim 0 <= sum_recipe(t, k) <= coefficients[k]

  if k < 7 { sum_fits(t, k + 1) }
}
