// Takes a number's sign off, and puts one back, for the calls whose kernels are unsigned.
part of sixtyfour

// Returns the count of units without its sign. Unlike `abs`, this has room for `min_value`.
inline fn Fixed.magnitude(self) -> U128 {
  claim result.value() == max(@units, -@units)

  negated_if(@units < 0, @bits())
}

// Returns the number that has this sign and this many units, or none if it doesn't fit.
inline fn with_sign(is_negative: Bool, magnitude: U128) -> Fixed? {
  spec units = if is_negative { -magnitude.value() } else { magnitude.value() }

  claim if fits(units) { result is some(x) and x.units == units } else { result is none }

  largest = max_value.bits().wrapping_add(U128 { low: u64(is_negative) })
  if largest.less(magnitude) { return none }
  Fixed.from_bits(negated_if(is_negative, magnitude))
}

// Negates in two's complement. It has no branch, since signs are hard to predict.
inline fn negated_if(is_negated: Bool, bits: U128) -> U128 {
  claim result.value()
    == if is_negated and bits != u128.zero { (1 << 128) - bits.value() } else { bits.value() }

  mask = u128.wrap(-Int(is_negated))
  bits.bit_xor(mask).wrapping_sub(mask)
}
