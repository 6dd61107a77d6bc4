// The lemmas that the package's claims need, beyond those of its kernels.
part of sixtyfour

// `nearest_fits` agrees with rounding first, and then asking whether the result fits.
proof fn fits_after_rounding(units: Int, n: Int, d: Int) {
  require d > 0, is_nearest(units, n, d)
  claim nearest_fits(n, d) == fits(units)

  (least, most) = (-(1 << 127), (1 << 127) - 1)

  // A tie rounds inward at the bottom. Only an importer's shorter search needs these two steps.
  prove (least <= units) == ((2 * least - 1) * d <= 2 * n)

  // A tie rounds outward at the top.
  prove (units <= most) == (2 * n < (2 * most + 1) * d)
}

// Ties go to the even number, so rounding favors neither sign.
proof fn rounding_mirrors(units: Int, n: Int) {
  require is_nearest(units, n, 1 << 64)
  claim is_nearest(-units, -n, 1 << 64)
}

// Only one number is nearest, so a pair that's nearest to the exact rotation is the answer.
proof fn nearest_is_rotation(x: Fixed, y: Fixed, c: Fixed, s: Fixed, new_x: Fixed, new_y: Fixed) {
  spec exact = exact_rotation(x, y, c, s)

  require is_within_one(c), is_within_one(s), both_are_nearest((new_x, new_y), exact)

  claim rotate_with(x, y, c, s) == (new_x, new_y)

  fits_after_rounding(new_x.units, exact.0, 1 << 64)
  fits_after_rounding(new_y.units, exact.1, 1 << 64)
}

// These three hold for any cosine and sine, so they serve for both turns and degrees.
proof fn rotate_with_mirrors(
  x: Fixed,
  y: Fixed,
  c: Fixed,
  s: Fixed,
  minus_y: Fixed,
  minus_s: Fixed,
) {
  require is_within_one(c), is_within_one(s), minus_y.units == -y.units, minus_s.units == -s.units
  claim if rotate_with(x, y, c, s) returns answer and answer.1 != min_value {
    rotate_with(x, minus_y, c, minus_s) == (answer.0, answer.1.neg())
  }

  if rotate_with(x, y, c, s) returns answer and answer.1 != min_value {
    // The exact parts mirror, and rounding keeps that.
    exact = exact_rotation(x, y, c, s)
    prove exact_rotation(x, minus_y, c, minus_s) == (exact.0, -exact.1)
    rounding_mirrors(answer.1.units, exact.1)
    nearest_is_rotation(x, minus_y, c, minus_s, answer.0, answer.1.neg())
  }
}

proof fn rotate_with_turns_with_vector(x: Fixed, y: Fixed, c: Fixed, s: Fixed, minus_y: Fixed) {
  require is_within_one(c), is_within_one(s), minus_y.units == -y.units
  claim if rotate_with(x, y, c, s) returns answer and answer.1 != min_value {
    rotate_with(minus_y, x, c, s) == (answer.1.neg(), answer.0)
  }

  if rotate_with(x, y, c, s) returns answer and answer.1 != min_value {
    // The exact parts turn, and rounding keeps that.
    exact = exact_rotation(x, y, c, s)
    prove exact_rotation(minus_y, x, c, s) == (-exact.1, exact.0)
    rounding_mirrors(answer.1.units, exact.1)
    nearest_is_rotation(minus_y, x, c, s, answer.1.neg(), answer.0)
  }
}

proof fn rotate_with_turns_with_angle(x: Fixed, y: Fixed, c: Fixed, s: Fixed, minus_s: Fixed) {
  require is_within_one(c), is_within_one(s), minus_s.units == -s.units
  claim if rotate_with(x, y, c, s) returns answer and answer.1 != min_value {
    rotate_with(x, y, minus_s, c) == (answer.1.neg(), answer.0)
  }

  if rotate_with(x, y, c, s) returns answer and answer.1 != min_value {
    // The exact parts turn, and rounding keeps that.
    exact = exact_rotation(x, y, c, s)
    prove exact_rotation(x, y, minus_s, c) == (-exact.1, exact.0)
    rounding_mirrors(answer.1.units, exact.1)
    nearest_is_rotation(x, y, minus_s, c, answer.1.neg(), answer.0)
  }
}

// The whole part is an even count of units, so only the fraction has to be rounded.
proof fn parts_round_together(decimal: Written, fraction: i128) {
  spec magnitude = value_of_digits(decimal.whole, 10) * (1 << 64) + fraction
  spec units = if decimal.is_negative { -magnitude } else { magnitude }

  require is_nearest(
    fraction,
    value_of_digits(decimal.fraction, 10) * (1 << 64),
    decimal.denominator(),
  )

  claim is_nearest(units, decimal.numerator(), decimal.denominator())
  claim nearest_fits(decimal.numerator(), decimal.denominator()) == fits(units)

  fits_after_rounding(units, decimal.numerator(), decimal.denominator())
}

// `is_too_few` agrees with `parse`: a decimal that rounds to a number has enough places for it.
proof fn text_has_enough_places(decimal: Written, x: Fixed) {
  require is_nearest(x.units, decimal.numerator(), decimal.denominator())
  claim not digits.is_too_few(decimal.fraction.size, x.magnitude().low)

  scale = decimal.denominator()
  count = value_of_digits(decimal.whole, 10) * scale + value_of_digits(decimal.fraction, 10)
  magnitude = x.magnitude()
  toward_x = if decimal.is_negative == (x.units < 0) { count } else { -count }
  prove -scale <= 2 * (toward_x * (1 << 64) - magnitude.value() * scale) <= scale
  digits.near_decimal_has_enough_places(
    toward_x - magnitude.high * scale,
    decimal.fraction.size,
    magnitude.low,
  )
}

// What's printed before the point.
spec fn front_text(is_negative: Bool, whole: Int) -> [u8] {
  (if is_negative { ['-'] } else { [] }) + signed_decimal(whole)
}

// A text that's joined from a number's parts is cut into the same parts again.
proof fn parts_are_text(
  is_negative: Bool,
  whole: u64,
  fraction: u64,
  after_point: [u8],
  text: [u8],
) {
  spec tail = if after_point.is_empty() { after_point } else { ['.'] + after_point }
  spec magnitude = whole * (1 << 64) + fraction

  require text == front_text(is_negative, whole) + tail, digits.is_spelling(after_point, fraction)

  claim is_text_of(text, if is_negative { -magnitude } else { magnitude })
  claim written(text).fraction == after_point

  before_point = signed_decimal(whole)
  prove (before_point + tail).find('.')
    == if after_point.is_empty() { none } else { before_point.size }
}
