// What it means to round correctly, for the claims of the package and of its kernels.

// Whether `units` is the integer nearest to n / d, or the even one of two that are equally near.
pub spec fn is_nearest(units: Int, n: Int, d: Int) -> Bool {
  twice_gap = 2 * max(units * d - n, n - units * d)
  twice_gap < max(d, -d) or (twice_gap == max(d, -d) and units % 2 == 0)
}

// Whether n / d rounds to a count of units that fits, for a positive d. The least count is even
// and the greatest is odd, so a tie rounds inward at the bottom and outward at the top.
pub spec fn nearest_fits(n: Int, d: Int) -> Bool {
  -(1 << 128) * d - d <= 2 * n < (1 << 128) * d - d
}

pub proof fn scaling_keeps_nearest(units: Int, n: Int, d: Int, scale: Int) {
  require d > 0, scale > 0, is_nearest(units, n * scale, d * scale)
  claim is_nearest(units, n, d)
}

pub proof fn scaling_keeps_floor(units: Int, n: Int, d: Int, scale: Int) {
  require scale > 0, units * (d * scale) <= n * scale < (units + 1) * (d * scale)
  claim units * d <= n < (units + 1) * d
}
