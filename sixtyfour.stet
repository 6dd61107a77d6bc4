// Fixed-point numbers with 64 integer bits and 64 fraction bits.
//
// Only integer instructions are used, so every machine gets the same bits. The arithmetic never
// touches the heap, and it fails instead of wrapping.

pub module

// The other calls, and the helpers that they share.
part calls/angles, calls/vectors, calls/signs

// The public proofs, which are mostly about how two calls compare.
part laws/arithmetic, laws/angles, laws/vectors, laws/text

// The private lemmas that those and the calls need.
part proofs/sixtyfour

import u128 { U128 }
import ./kernels/arctangent
import ./kernels/cosine { quarter_turn }
import ./kernels/digits { are_digits }
import ./kernels/exponential
import ./kernels/hypotenuse
import ./kernels/logarithm
import ./kernels/powers { Ratio, is_at_least_exp2, is_at_most_exp2, ratio }
import ./kernels/products
import ./kernels/quotient
import ./kernels/root
import ./kernels/rounding { is_nearest, nearest_fits }
import ./kernels/turns { is_near_cosine, is_near_cosine_of_degrees, is_near_heading }

// A signed number from -2^63 to just below 2^63, counted in units of 2^-64. The count is an i128
// and not a U128 so that `<` puts the negative numbers first.
pub type Fixed { pub readonly units: i128 }

Fixed is Ordered

// `out_of_domain` means that there's no true result, as with the square root of a negative number.
pub type MathError = overflow | division_by_zero | out_of_domain

MathError is Shown {
  fn text(self) -> Text {
    match self {
      :overflow => "the result doesn't fit in a 64.64 number"
      :division_by_zero => "division by zero"
      :out_of_domain => "the function isn't defined for that number"
    }
  }
}

pub const zero: Fixed = Fixed { units: 0 }
pub const one: Fixed = Fixed { units: 1 << 64 }

// One unit in the last place, which is 2^-64.
pub const unit: Fixed = Fixed { units: 1 }

pub const min_value: Fixed = Fixed { units: i128.min_value() }
pub const max_value: Fixed = Fixed { units: i128.max_value() }

// The number nearest to 2 pi. Angles count turns, so divide radians by this.
pub const tau: Fixed = Fixed { units: 115_904_311_329_233_965_478 }

// Whether a Fixed can hold this many units.
spec fn fits(units: Int) -> Bool { -(1 << 127) <= units < 1 << 127 }

// The number as a fraction.
spec fn Fixed.exact(self) -> Ratio { ratio(@units, 1 << 64) }

// The number, plus some hundredths of a unit.
spec fn Fixed.moved(self, hundredths: Int) -> Ratio { ratio(100 * @units + hundredths, 100 << 64) }

// Every Int fits, so this can't fail.
pub fn Fixed.from_int(n: Int) -> Fixed {
  claim never allocates
  claim never frees
  claim never panics
  claim result.units == n * (1 << 64)

  Fixed { units: i128(n) << 64 }
}

// Returns the number that is `units` times 2^-64.
pub fn Fixed.from_units(units: i128) -> Fixed {
  claim never allocates
  claim never frees
  claim never panics
  claim result.units == units

  Fixed { units }
}

// Returns the number whose raw form is `bits`. Every U128 is the raw form of one number.
pub fn Fixed.from_bits(bits: U128) -> Fixed {
  claim never allocates
  claim never frees
  claim never panics
  claim result.bits() == bits

  Fixed { units: bits.wrap_to_i128() }
}

// Returns the raw form, to save, send or hash. It's in two's complement, with the integer bits in
// `high` and the fraction bits in `low`.
pub fn Fixed.bits(self) -> U128 {
  claim never allocates
  claim never frees
  claim never panics
  claim result.value() == if @units < 0 { @units + (1 << 128) } else { @units }

  u128.wrap(@units)
}

// Returns the largest integer that doesn't exceed the number, so -1.5 gives -2.
pub fn Fixed.floor(self) -> Int {
  claim never allocates
  claim never frees
  claim never panics
  claim result * (1 << 64) <= @units < (result + 1) * (1 << 64)

  Int(@units >> 64)
}

// Returns the exact sum.
pub fn Fixed.add(self, other: Fixed) -> Fixed fails MathError {
  claim never allocates
  claim never frees
  claim never panics
  claim if fits(@units + other.units) {
    succeeds and result.units == @units + other.units
  } else {
    fails :overflow
  }

  Fixed { units: @units.checked_add(other.units) else fail :overflow }
}

// Returns the exact difference.
pub fn Fixed.sub(self, other: Fixed) -> Fixed fails MathError {
  claim never allocates
  claim never frees
  claim never panics
  claim if fits(@units - other.units) {
    succeeds and result.units == @units - other.units
  } else {
    fails :overflow
  }

  Fixed { units: @units.checked_sub(other.units) else fail :overflow }
}

// Flips the sign. Only `min_value` overflows.
pub fn Fixed.neg(self) -> Fixed fails MathError {
  claim never allocates
  claim never frees
  claim never panics
  claim if fits(-@units) { succeeds and result.units == -@units } else { fails :overflow }

  zero.sub(self)
}

// Drops the sign. Only `min_value` overflows.
pub fn Fixed.abs(self) -> Fixed fails MathError {
  claim never allocates
  claim never frees
  claim never panics
  claim if fits(-@units) {
    succeeds and result.units == max(@units, -@units)
  } else {
    fails :overflow
  }

  if @units < 0 { @neg() } else { self }
}

// Returns the number that's nearest to the true product. A tie goes to the even one.
pub fn Fixed.mul(self, other: Fixed) -> Fixed fails MathError {
  claim never allocates
  claim never frees
  claim never panics
  claim if nearest_fits(@units * other.units, 1 << 64) {
    succeeds and is_nearest(result.units, @units * other.units, 1 << 64)
  } else {
    fails :overflow
  }

  // This is long multiplication on two words. Only the high words are signed, so it needs no
  // branch on the signs. Adding half a unit to the lowest product rounds to nearest, with ties up.
  (a_high, a_low) = (@floor(), u64.wrap(@units))
  (b_high, b_low) = (other.floor(), u64.wrap(other.units))
  lowest = u128.mul_wide(a_low, b_low).wrapping_add(U128 { low: 1 << 63 })
  first_cross = products.multiply_add(a_high, b_low, lowest.high)
  second_cross = products.multiply_add(b_high, a_low, u64.wrap(first_cross))
  highest = i128(a_high) * b_high + (first_cross >> 64) + (second_cross >> 64)

  prove @units * other.units + (1 << 63)
    == highest * (1 << 128) + u64.wrap(second_cross) * (1 << 64) + lowest.low
  prove nearest_fits(@units * other.units, 1 << 64) == (-(1 << 63) <= highest < 1 << 63)
  whole = Int.of(highest) else fail :overflow
  var fraction = u64.wrap(second_cross)
  if lowest.low == 0 { fraction &= ~1 }  // It was a tie, so an odd answer goes back down.
  Fixed { units: (i128(whole) << 64) + fraction }
}

// Returns the number that's nearest to the true quotient. A tie goes to the even one.
pub fn Fixed.div(self, by: Fixed) -> Fixed fails MathError {
  claim never allocates
  claim never frees
  claim never panics
  claim if by.units == 0 { fails :division_by_zero } else { succeeds or fails :overflow }
  claim if by.units != 0 {
    succeeds == nearest_fits(@units * by.units.sign() * (1 << 64), max(by.units, -by.units))
  }

  claim if succeeds { is_nearest(result.units, @units * (1 << 64), by.units) }

  if by.units == 0 { fail :division_by_zero }
  magnitude = quotient.nearest(@magnitude(), by.magnitude()) else fail :overflow
  is_negative = (@units < 0) != (by.units < 0)
  proof {
    units = if is_negative { -magnitude.value() } else { magnitude.value() }
    fits_after_rounding(units, @units * by.units.sign() * (1 << 64), max(by.units, -by.units))
  }

  with_sign(is_negative, magnitude) else fail :overflow
}

// Returns the largest number whose exact square doesn't exceed this one.
pub fn Fixed.sqrt(self) -> Fixed fails MathError {
  claim never allocates
  claim never frees
  claim never panics
  claim if @units < 0 { fails :out_of_domain } else { succeeds }
  claim if succeeds {
    result.units * result.units <= @units * (1 << 64) < (result.units + 1) * (result.units + 1)
  }

  if @units < 0 { fail :out_of_domain }
  Fixed.from_bits(root.floor(@bits()))
}

// Returns the base-two logarithm, to within one unit. It's exact for a power of two.
pub fn Fixed.log2(self) -> Fixed fails MathError {
  claim never allocates
  claim never frees
  claim never panics
  claim if @units <= 0 { fails :out_of_domain } else { succeeds }
  claim if succeeds { result.units == logarithm.recipe(@bits()) }

  // It's at most 0.62 of a unit from the true logarithm.
  claim if succeeds {
    is_at_least_exp2(@exact(), result.moved(-62)) and is_at_most_exp2(@exact(), result.moved(62))
  }

  if @units <= 0 { fail :out_of_domain }
  proof logarithm.recipe_is_near(@bits())
  Fixed.from_bits(logarithm.log2(@bits()))
}

// Returns two to this power, to within one unit. It's exact for a whole power from -64 to 62, and
// it never decreases as the power grows. A result that's too small to hold is zero.
pub fn Fixed.exp2(self) -> Fixed fails MathError {
  claim never allocates
  claim never frees
  claim never panics
  claim if @units >= 63 * (1 << 64) { fails :overflow } else { succeeds and result.units >= 0 }
  claim if succeeds { result.units == exponential.recipe(@units) }

  // It's at most 0.8 of a unit from the true power.
  claim if succeeds {
    is_at_most_exp2(result.moved(-80), @exact()) and is_at_least_exp2(result.moved(80), @exact())
  }

  if @floor() >= 63 { fail :overflow }
  proof exponential.recipe_is_near(@units)
  Fixed.from_bits(exponential.exp2(@floor(), u64.wrap(@units)))
}

// A text cut into a sign, what comes before its first point, and what comes after that.
spec data Written { is_negative: Bool, whole: List<u8>, fraction: List<u8> }

spec fn written(text: [u8]) -> Written {
  has_sign = text.starts_with("-") or text.starts_with("+")
  (whole, after_point) = text[Int(has_sign)..].cut('.')
  Written { is_negative: text.starts_with("-"), whole, fraction: after_point else [] }
}

spec fn Written.is_decimal(self) -> Bool {
  @whole.size + @fraction.size > 0 and are_digits(@whole) and are_digits(@fraction)
}

// The decimal is exactly `numerator` / `denominator` units.
spec fn Written.denominator(self) -> Int { pow10(@fraction.size) }

spec fn Written.numerator(self) -> Int {
  count = value_of_digits(@whole, 10) * @denominator() + value_of_digits(@fraction, 10)
  (if @is_negative { -count } else { count }) * (1 << 64)
}

// Reads a decimal such as "-12.375", with any number of digits and no exponent. The result is the
// nearest number, and a tie goes to the even one.
pub fn Fixed.parse(text: Str) -> Fixed fails ParseError {
  spec decimal = written(text.bytes)

  claim never allocates
  claim never frees
  claim never panics
  claim if not decimal.is_decimal() {
    fails :malformed
  } else if nearest_fits(decimal.numerator(), decimal.denominator()) {
    succeeds and is_nearest(result.units, decimal.numerator(), decimal.denominator())
  } else {
    fails :too_large
  }

  is_negative = text.starts_with("-")
  unsigned = text.strip_prefix("-") else text.trim_prefix("+")
  (whole_digits, after_point) = unsigned.cut('.')
  fraction_digits = after_point else ""
  prove decimal.is_negative == is_negative
    and decimal.whole == whole_digits.bytes
    and decimal.fraction == fraction_digits.bytes
  if whole_digits.is_empty() and fraction_digits.is_empty() { fail :malformed }
  if not (is_digits(whole_digits) and is_digits(fraction_digits)) { fail :malformed }

  fraction = digits.read_fraction(fraction_digits)
  proof parts_round_together(decimal, fraction)
  whole = if whole_digits.is_empty() { 0 } else { whole_digits.to_u64() else fail :too_large }
  magnitude = U128 { high: whole }.checked_add(u128.wrap(fraction)) else fail :too_large
  with_sign(is_negative, magnitude) else fail :too_large
}

// Whether the text is a decimal that rounds to this many units.
spec fn is_text_of(text: [u8], units: Int) -> Bool {
  decimal = written(text)
  decimal.is_decimal() and is_nearest(units, decimal.numerator(), decimal.denominator())
}

pub Fixed is Shown {
  // Returns the shortest decimal that `parse` reads back as this number.
  fn text(self) -> Text {
    claim never panics
    claim is_text_of(result.bytes, @units)
    claim every places in 0..written(result.bytes).fraction.size {
      digits.is_too_few(places, @magnitude().low)
    }

    magnitude = @magnitude()
    var out = if @units < 0 { "-{magnitude.high}" } else { "{magnitude.high}" }
    spec front = out.bytes
    if magnitude.low != 0 {
      out.push('.')
      digits.write_fraction(edit out, magnitude.low)
      prove out.bytes == front + ['.'] + out.bytes[front.size + 1..]
      proof parts_are_text(
        @units < 0,
        magnitude.high,
        magnitude.low,
        out.bytes[front.size + 1..],
        out.bytes,
      )
    } else {
      proof parts_are_text(@units < 0, magnitude.high, 0, [], out.bytes)
    }

    out
  }
}

// Formats get a Fixed's digits, so none are lost to a float. JSON writes them as a string.
pub Fixed is FromText {
  is_number = true  // So CSV uses its decimal mark, and JSON reads a bare number too.
  misfit = "must be a decimal that fits in a 64.64 number"

  fn read(text: Str) -> Fixed? {
    claim never panics
    claim if Fixed.parse(text) returns x { result == x } else { result is none }

    Fixed.parse(text) catch _ { return none }
  }
}

fn is_digits(text: [u8]) -> Bool { text.all(byte => byte.is_digit()) }
