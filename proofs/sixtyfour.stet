// The lemmas that the package's claims need, beyond those of its kernels.
part of sixtyfour

// `nearest_fits` agrees with rounding first, and then asking whether the result fits.
proof fn fits_after_rounding(units: Int, n: Int, d: Int) {
  require d > 0, is_nearest(units, n, d)
  claim nearest_fits(n, d) == fits(units)
}

// The whole part is an even count of units, so only the fraction has to be rounded.
proof fn parts_round_together(decimal: Written, fraction: i128) {
  spec magnitude = value_of_digits(decimal.whole, 10) * (1 << 64) + fraction
  spec units = if decimal.is_negative { -magnitude } else { magnitude }

  require is_nearest(
    fraction,
    value_of_digits(decimal.fraction, 10) * (1 << 64),
    decimal.denominator(),
  )

  claim is_nearest(units, decimal.numerator(), decimal.denominator())
  claim nearest_fits(decimal.numerator(), decimal.denominator()) == fits(units)

  prove is_nearest(units, decimal.numerator(), decimal.denominator()) by {
    cases decimal.is_negative
  }

  fits_after_rounding(units, decimal.numerator(), decimal.denominator())
}
