// Sums, products, quotients, square roots, logarithms and powers.
part of sixtyfour

// Returns the exact sum.
pub fn Fixed.add(self, other: Fixed) -> Fixed fails MathError {
  claim never allocates
  claim never frees
  claim never panics
  claim if fits(@units + other.units) {
    succeeds and result.units == @units + other.units
  } else {
    fails :overflow
  }

  Fixed { units: @units.checked_add(other.units) else fail :overflow }
}

// Returns the exact difference.
pub fn Fixed.sub(self, other: Fixed) -> Fixed fails MathError {
  claim never allocates
  claim never frees
  claim never panics
  claim if fits(@units - other.units) {
    succeeds and result.units == @units - other.units
  } else {
    fails :overflow
  }

  Fixed { units: @units.checked_sub(other.units) else fail :overflow }
}

// Flips the sign. Only `min_value` overflows.
pub fn Fixed.neg(self) -> Fixed fails MathError {
  claim never allocates
  claim never frees
  claim never panics
  claim if fits(-@units) { succeeds and result.units == -@units } else { fails :overflow }

  zero.sub(self)
}

// Drops the sign. Only `min_value` overflows.
pub fn Fixed.abs(self) -> Fixed fails MathError {
  claim never allocates
  claim never frees
  claim never panics
  claim if fits(-@units) {
    succeeds and result.units == max(@units, -@units)
  } else {
    fails :overflow
  }

  if @units < 0 { @neg() } else { self }
}

// Returns the number that's nearest to the true product. A tie goes to the even one.
pub fn Fixed.mul(self, other: Fixed) -> Fixed fails MathError {
  claim never allocates
  claim never frees
  claim never panics
  claim if nearest_fits(@units * other.units, 1 << 64) {
    succeeds and is_nearest(result.units, @units * other.units, 1 << 64)
  } else {
    fails :overflow
  }

  Fixed { units: products.nearest(@units, other.units) else fail :overflow }
}

// Returns the number that's nearest to the true quotient. A tie goes to the even one.
pub fn Fixed.div(self, by: Fixed) -> Fixed fails MathError {
  claim never allocates
  claim never frees
  claim never panics
  claim if by.units == 0 { fails :division_by_zero } else { succeeds or fails :overflow }
  claim if by.units != 0 {
    succeeds == nearest_fits(@units * by.units.sign() * (1 << 64), max(by.units, -by.units))
  }

  claim if succeeds { is_nearest(result.units, @units * (1 << 64), by.units) }

  if by.units == 0 { fail :division_by_zero }
  magnitude = quotient.nearest(@magnitude(), by.magnitude()) else fail :overflow
  is_negative = (@units < 0) != (by.units < 0)
  proof {
    units = if is_negative { -magnitude.value() } else { magnitude.value() }
    fits_after_rounding(units, @units * by.units.sign() * (1 << 64), max(by.units, -by.units))
  }

  with_sign(is_negative, magnitude) else fail :overflow
}

// Returns the largest number whose exact square doesn't exceed this one.
pub fn Fixed.sqrt(self) -> Fixed fails MathError {
  claim never allocates
  claim never frees
  claim never panics
  claim if @units < 0 { fails :out_of_domain } else { succeeds }
  claim if succeeds {
    result.units * result.units <= @units * (1 << 64) < (result.units + 1) * (result.units + 1)
  }

  if @units < 0 { fail :out_of_domain }
  Fixed.from_bits(root.floor(@bits()))
}

// The number as a fraction.
spec fn Fixed.exact(self) -> Ratio { ratio(@units, 1 << 64) }

// The number, plus some hundredths of a unit.
spec fn Fixed.moved(self, hundredths: Int) -> Ratio { ratio(100 * @units + hundredths, 100 << 64) }

// Returns the base-two logarithm, to within one unit. It's exact for a power of two.
pub fn Fixed.log2(self) -> Fixed fails MathError {
  claim never allocates
  claim never frees
  claim never panics
  claim if @units <= 0 { fails :out_of_domain } else { succeeds }
  claim if succeeds { result.units == logarithm.recipe(@bits()) }

  // It's at most 0.62 of a unit from the true logarithm.
  claim if succeeds {
    is_at_least_exp2(@exact(), result.moved(-62)) and is_at_most_exp2(@exact(), result.moved(62))
  }

  if @units <= 0 { fail :out_of_domain }
  proof logarithm.recipe_is_near(@bits())
  Fixed.from_bits(logarithm.log2(@bits()))
}

// Returns two to this power, to within one unit. It's exact for a whole power from -64 to 62, and
// it never decreases as the power grows. A result that's too small to hold is zero.
pub fn Fixed.exp2(self) -> Fixed fails MathError {
  claim never allocates
  claim never frees
  claim never panics
  claim if @units >= 63 * (1 << 64) { fails :overflow } else { succeeds and result.units >= 0 }
  claim if succeeds { result.units == exponential.recipe(@units) }

  // It's at most 0.8 of a unit from the true power.
  claim if succeeds {
    is_at_most_exp2(result.moved(-80), @exact()) and is_at_least_exp2(result.moved(80), @exact())
  }

  if @floor() >= 63 { fail :overflow }
  proof exponential.recipe_is_near(@units)
  Fixed.from_bits(exponential.exp2(@floor(), u64.wrap(@units)))
}
