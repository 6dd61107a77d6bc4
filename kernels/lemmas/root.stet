// Why the square root is right. Each lemma bounds the error of one stage of `estimate`.
part of root

// a * inverse^2 should be 1. Along a line between two entries that's a cubic, which is a weighted
// mean of four numbers (its Bernstein coefficients), so it's enough that those are near 1.
spec fn is_good_line(a: Int, left: Int, right: Int) -> Bool {
  is_near(a * left * left, 1 << 132, 1 << 118)
    and is_near((a + 1) * left * left + 2 * a * left * right, 3 << 132, 3 << 118)
    and is_near(a * right * right + 2 * (a + 1) * left * right, 3 << 132, 3 << 118)
    and is_near((a + 1) * right * right, 1 << 132, 1 << 118)
}

proof fn table_is_good(at: Int) {
  require 0 <= at < 192
  claim 1 << 62 <= inverse_roots[at + 1] <= inverse_roots[at] <= 1 << 63
  claim is_good_line(64 + at, inverse_roots[at], inverse_roots[at + 1])
}

proof fn line_is_near(a: Int, left: Int, right: Int, u: Int, v: Int) {
  require is_good_line(a, left, right), u >= 0, v >= 0

  spec weight = (u + v) * (u + v) * (u + v)
  claim is_near((a * v + (a + 1) * u) * square(left * v + right * u), weight << 132, weight << 118)

  // The cubic is the sum of these four terms.
  weighted(a * left * left, 1 << 132, 1 << 118, v * v * v)
  weighted((a + 1) * left * left + 2 * a * left * right, 3 << 132, 3 << 118, v * v * u)
  weighted(a * right * right + 2 * (a + 1) * left * right, 3 << 132, 3 << 118, v * u * u)
  weighted((a + 1) * right * right, 1 << 132, 1 << 118, u * u * u)
}

proof fn weighted(a: Int, b: Int, gap: Int, weight: Int) {
  require is_near(a, b, gap), weight >= 0
  claim is_near(a * weight, b * weight, gap * weight)
}

spec fn is_first_inverse(high: Int, inverse: Int) -> Bool {
  1 << 62 <= inverse <= 1 << 63
    and is_near(high * square(inverse), 1 << 188, (1 << 174) + (1 << 130))
}

// `inverse` is on the line, but for being rounded up.
proof fn interpolation_is_near(a: Int, left: Int, right: Int, u: Int) {
  spec high = a * (1 << 56) + u
  spec inverse = left - (left - right) * u / (1 << 56)

  require 64 <= a < 256, 0 <= u < 1 << 56, 1 << 62 <= right <= left <= 1 << 63
  require is_good_line(a, left, right)

  claim is_first_inverse(high, inverse)

  line = left * ((1 << 56) - u) + right * u
  mul_monotonic(u, 1 << 56, left - right)
  line_is_near(a, left, right, u, (1 << 56) - u)
  lost = inverse * (1 << 56) - line
  product_is_bounded(lost, 1 << 56, 2 * line + lost, 1 << 121)
  product_is_bounded(high, 1 << 64, lost * (2 * line + lost), 1 << 177)
}

// What holds after some rounds of Goldschmidt's iteration. The product of `root` and `inverse` gets
// closer to 1, while their ratio stays at a, but for what rounding loses.
spec fn is_refined(high: Int, root: Int, inverse: Int, rounds: Int) -> Bool {
  gap = if rounds == 0 { 9 << 107 } else if rounds == 1 { 1 << 96 } else { 1 << 69 }
  0 <= root <= (1 << 62) + (rounds + 1) * (1 << 52)
    and 0 <= inverse <= (1 << 63) + rounds * (1 << 52)
    and is_near(root * inverse, 1 << 124, gap)
    and is_near(high * inverse, root * (1 << 64), (1 + 3 * rounds) * (1 << 64))
}

proof fn first_root_is_near(high: Int, inverse: Int) {
  spec root = high * inverse / (1 << 64)

  require 0 <= high < 1 << 64, is_first_inverse(high, inverse)

  claim is_refined(high, root, inverse, 0)

  product_is_bounded(high * inverse - root * (1 << 64), 1 << 64, inverse, 1 << 63)
}

proof fn round_refines(high: Int, root: Int, inverse: Int, rounds: Int) {
  spec factor = ((3 << 60) - root * inverse / (1 << 64)) * 4
  spec next_root = root * factor / (1 << 64) * 2
  spec next_inverse = inverse * factor / (1 << 64) * 2

  require 0 <= high < 1 << 64, 0 <= rounds < 2, is_refined(high, root, inverse, rounds)

  claim is_refined(high, next_root, next_inverse, rounds + 1)

  // The factor is 1 + gain, and rounding takes something off each of the three products.
  gain = factor - (1 << 63)
  product_lost = root * inverse - (1 << 124) + gain * (1 << 62)
  root_lost = root * factor - next_root * (1 << 63)
  inverse_lost = inverse * factor - next_inverse * (1 << 63)

  product_is_bounded(inverse, 1 << 64, gain, 1 << 49)

  // Both are scaled by the same factor, so only rounding adds much to the drift in their ratio.
  drift = high * inverse - root * (1 << 64)
  prove (high * next_inverse - next_root * (1 << 64)) * (1 << 63)
    == drift * (1 << 63) + drift * gain - high * inverse_lost + root_lost * (1 << 64)
  product_is_bounded(drift, 1 << 66, gain, 1 << 49)

  product_error_squares(root * inverse, gain, product_lost, rounds)
  rounding_moves_little(root, inverse, factor, root_lost, inverse_lost)
}

// (1 - 2 g) (1 + g)^2 is 1 - 3 g^2 - 2 g^3, so each round doubles the bits that are right.
proof fn product_error_squares(product: Int, gain: Int, lost: Int, rounds: Int) {
  require product == (1 << 124) - gain * (1 << 62) + lost, 0 <= lost < 1 << 64
  require is_near(gain, 0, if rounds == 0 { 73 << 42 } else { 65 << 28 })
  claim is_near(
    product * square((1 << 63) + gain),
    1 << 250,
    if rounds == 0 { 63 << 216 } else { 3 << 193 },
  )

  prove square(gain) <= if rounds == 0 { square(73 << 42) } else { square(65 << 28) }

  mul_monotonic(gain, 1 << 49, square(gain))
  mul_monotonic(-(1 << 49), gain, square(gain))
  product_is_bounded(lost, 1 << 64, square((1 << 63) + gain), 1 << 127)
}

proof fn rounding_moves_little(
  root: Int,
  inverse: Int,
  factor: Int,
  root_lost: Int,
  inverse_lost: Int,
) {
  require 0 <= root <= 1 << 63, 0 <= inverse <= 3 << 62, 0 <= factor <= 3 << 62
  require 0 <= root_lost < 1 << 64, 0 <= inverse_lost < 1 << 64
  claim is_near(
    (root * factor - root_lost) * (inverse * factor - inverse_lost),
    root * inverse * square(factor),
    1 << 192,
  )
}

// Newton's step leaves about the square of the error that it was given.
proof fn newton_is_near(m: Int, root: Int, inverse: Int, residual: Int, correction: Int) {
  require 1 << 126 <= m < 1 << 128, is_refined(m / (1 << 64), root, inverse, 2)
  require residual == m / 16 - root * root, is_near(residual, 0, 1 << 70)
  require correction == ((residual >> 16) * (inverse / 2)) >> 44
  claim is_near(correction, 0, 1 << 73)
  claim is_estimate(root * (1 << 64) + correction, m)

  product_is_bounded(residual >> 16, 1 << 55, inverse % 2, 1)
  lost = residual * inverse - correction * (1 << 61)
  prove is_near(lost, 0, 1 << 80)

  // The correction cancels the residual, and leaves three small terms in the estimate's square.
  gap = root * inverse - (1 << 124)
  prove square(root * (1 << 64) + correction) - (m / 16) * (1 << 128)
    == square(correction) + 16 * residual * gap - 16 * root * lost
  product_is_bounded(correction, 1 << 73, correction, 1 << 73)
  product_is_bounded(residual, 1 << 70, gap, 1 << 69)
  mul_monotonic(inverse, (1 << 63) + (1 << 53), root)
}

proof fn residual_is_small(m: Int, root: Int, inverse: Int) {
  require 1 << 126 <= m < 1 << 128, is_refined(m / (1 << 64), root, inverse, 2)
  claim is_near(m / 16, root * root, 1 << 70)

  high = m / (1 << 64)
  product_is_bounded(root, 1 << 63, high * inverse - root * (1 << 64), 7 << 64)
}

// Rounding the nudged estimate down gives the root of n, or one more.
proof fn candidate_is_near(n: Int, scale: Int, m: Int, estimate: Int, candidate: Int) {
  require n > 0, scale >= 1 << 30, n * square(scale) == m * (1 << 124), is_estimate(estimate, m)
  require candidate * scale <= estimate + (1 << 24) < candidate * scale + scale
  claim 1 <= candidate <= 1 << 98
  claim square(candidate - 1) <= n < square(candidate + 1)

  square_grows(estimate + (1 << 22), (candidate + 1) * scale)
  square_grows((candidate - 1) * scale, estimate - (1 << 22))
}

// An even shift brings x to one of the top two bits, and shifts its root by half as much.
proof fn scaling_fits(x: Int, zeros: Int) {
  require 0 <= zeros < 128, 1 << 127 <= x * u128.pow2(zeros) < 1 << 128

  spec k = zeros / 2
  claim 1 << 126 <= x * u128.pow2(2 * k) < 1 << 128
  claim u128.pow2(30 + k) >= 1 << 30 and square(u128.pow2(30 + k)) == u128.pow2(2 * k) * (1 << 60)
}
