// Reading and printing decimals, which is also how JSON, CSV and other formats carry a number.
part of sixtyfour

// A text cut into a sign, what comes before its first point, and what comes after that.
spec data Written { is_negative: Bool, whole: List<u8>, fraction: List<u8> }

spec fn written(text: [u8]) -> Written {
  has_sign = text.starts_with("-") or text.starts_with("+")
  (whole, after_point) = text[Int(has_sign)..].cut('.')
  Written { is_negative: text.starts_with("-"), whole, fraction: after_point else [] }
}

spec fn Written.is_decimal(self) -> Bool {
  @whole.size + @fraction.size > 0 and are_digits(@whole) and are_digits(@fraction)
}

// The decimal is exactly `numerator` / `denominator` units.
spec fn Written.denominator(self) -> Int { pow10(@fraction.size) }

spec fn Written.numerator(self) -> Int {
  count = value_of_digits(@whole, 10) * @denominator() + value_of_digits(@fraction, 10)
  (if @is_negative { -count } else { count }) * (1 << 64)
}

// Reads a decimal such as "-12.375", with any number of digits and no exponent. The result is the
// nearest number, and a tie goes to the even one.
pub fn Fixed.parse(text: Str) -> Fixed fails ParseError {
  spec decimal = written(text.bytes)

  claim never allocates
  claim never frees
  claim never panics
  claim if not decimal.is_decimal() {
    fails :malformed
  } else if nearest_fits(decimal.numerator(), decimal.denominator()) {
    succeeds and is_nearest(result.units, decimal.numerator(), decimal.denominator())
  } else {
    fails :too_large
  }

  is_negative = text.starts_with("-")
  unsigned = text.strip_prefix("-") else text.trim_prefix("+")
  (whole_digits, after_point) = unsigned.cut('.')
  fraction_digits = after_point else ""
  prove decimal.is_negative == is_negative
    and decimal.whole == whole_digits.bytes
    and decimal.fraction == fraction_digits.bytes
  if whole_digits.is_empty() and fraction_digits.is_empty() { fail :malformed }
  if not (is_digits(whole_digits) and is_digits(fraction_digits)) { fail :malformed }

  fraction = digits.read_fraction(fraction_digits)
  proof parts_round_together(decimal, fraction)
  whole = if whole_digits.is_empty() { 0 } else { whole_digits.to_u64() else fail :too_large }
  magnitude = U128 { high: whole }.checked_add(u128.wrap(fraction)) else fail :too_large
  with_sign(is_negative, magnitude) else fail :too_large
}

fn is_digits(text: [u8]) -> Bool { text.all(byte => byte.is_digit()) }

// Whether the text is a decimal that rounds to this many units.
spec fn is_text_of(text: [u8], units: Int) -> Bool {
  decimal = written(text)
  decimal.is_decimal() and is_nearest(units, decimal.numerator(), decimal.denominator())
}

pub Fixed is Shown {
  // Returns the shortest decimal that `parse` reads back as this number.
  fn text(self) -> Text {
    claim never panics
    claim is_text_of(result.bytes, @units)
    claim every places in 0..written(result.bytes).fraction.size {
      digits.is_too_few(places, @magnitude().low)
    }

    magnitude = @magnitude()
    var out = if @units < 0 { "-{magnitude.high}" } else { "{magnitude.high}" }
    spec front = out.bytes
    if magnitude.low != 0 {
      out.push('.')
      digits.write_fraction(edit out, magnitude.low)
      prove out.bytes == front + ['.'] + out.bytes[front.size + 1..]
      proof parts_are_text(
        @units < 0,
        magnitude.high,
        magnitude.low,
        out.bytes[front.size + 1..],
        out.bytes,
      )
    } else {
      proof parts_are_text(@units < 0, magnitude.high, 0, [], out.bytes)
    }

    out
  }
}

// Formats get a Fixed's digits, so none are lost to a float. JSON writes them as a string.
pub Fixed is FromText {
  is_number = true  // So CSV uses its decimal mark, and JSON reads a bare number too.
  misfit = "must be a decimal that fits in a 64.64 number"

  fn read(text: Str) -> Fixed? {
    claim never panics
    claim if Fixed.parse(text) returns x { result == x } else { result is none }

    Fixed.parse(text) catch _ { return none }
  }
}
