// Fixed-point numbers with 64 integer bits and 64 fraction bits.
//
// Only integer instructions are used, so every machine gets the same bits. The arithmetic never
// touches the heap, and it fails instead of wrapping.
//
// This file has the type, its constants and its conversions. The rest is in its parts.

pub module

// The other calls, and the helpers that they share.
part calls/arithmetic, calls/angles, calls/vectors, calls/text, calls/signs

// The public proofs, which are mostly about how two calls compare.
part laws/arithmetic, laws/angles, laws/vectors, laws/text

// The private lemmas that those and the calls need.
part proofs/sixtyfour

import u128 { U128 }
import ./kernels/arctangent
import ./kernels/cosine { quarter_turn }
import ./kernels/definitions/powers { Ratio, is_at_least_exp2, is_at_most_exp2, ratio }
import ./kernels/definitions/rounding { is_nearest, nearest_fits }
import ./kernels/definitions/turns { is_near_cosine, is_near_cosine_of_degrees, is_near_heading }
import ./kernels/digits { are_digits }
import ./kernels/exponential
import ./kernels/hypotenuse
import ./kernels/logarithm
import ./kernels/products
import ./kernels/quotient
import ./kernels/root

// A signed number from -2^63 to just below 2^63, counted in units of 2^-64. The count is an i128
// and not a U128 so that `<` puts the negative numbers first.
pub type Fixed { pub readonly units: i128 }

Fixed is Ordered

// `out_of_domain` means that there's no true result, as with the square root of a negative number.
pub type MathError = overflow | division_by_zero | out_of_domain

MathError is Shown {
  fn text(self) -> Text {
    match self {
      :overflow => "the result doesn't fit in a 64.64 number"
      :division_by_zero => "division by zero"
      :out_of_domain => "the function isn't defined for that number"
    }
  }
}

pub const zero: Fixed = Fixed { units: 0 }
pub const one: Fixed = Fixed { units: 1 << 64 }

// One unit in the last place, which is 2^-64.
pub const unit: Fixed = Fixed { units: 1 }

pub const min_value: Fixed = Fixed { units: i128.min_value() }
pub const max_value: Fixed = Fixed { units: i128.max_value() }

// The number nearest to 2 pi. Angles count turns, so divide radians by this.
pub const tau: Fixed = Fixed { units: 115_904_311_329_233_965_478 }

// Whether a Fixed can hold this many units.
spec fn fits(units: Int) -> Bool { -(1 << 127) <= units < 1 << 127 }

// Every Int fits, so this can't fail.
pub fn Fixed.from_int(n: Int) -> Fixed {
  claim never allocates
  claim never frees
  claim never panics
  claim result.units == n * (1 << 64)

  Fixed { units: i128(n) << 64 }
}

// Returns the number that is `units` times 2^-64.
pub fn Fixed.from_units(units: i128) -> Fixed {
  claim never allocates
  claim never frees
  claim never panics
  claim result.units == units

  Fixed { units }
}

// Returns the number whose raw form is `bits`. Every U128 is the raw form of one number.
pub fn Fixed.from_bits(bits: U128) -> Fixed {
  claim never allocates
  claim never frees
  claim never panics
  claim result.bits() == bits

  Fixed { units: bits.wrap_to_i128() }
}

// Returns the raw form, to save, send or hash. It's in two's complement, with the integer bits in
// `high` and the fraction bits in `low`.
pub fn Fixed.bits(self) -> U128 {
  claim never allocates
  claim never frees
  claim never panics
  claim result.value() == if @units < 0 { @units + (1 << 128) } else { @units }

  u128.wrap(@units)
}

// Returns the largest integer that doesn't exceed the number, so -1.5 gives -2.
pub fn Fixed.floor(self) -> Int {
  claim never allocates
  claim never frees
  claim never panics
  claim result * (1 << 64) <= @units < (result + 1) * (1 << 64)

  Int(@units >> 64)
}
