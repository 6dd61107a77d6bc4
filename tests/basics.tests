import sixtyfour { Fixed, max_value, min_value, one, unit, zero }
import u128 { U128 }

test "the raw form is two's complement, with the fraction in the low word" {
  expect one.bits() == U128 { high: 1, low: 0 }
  expect unit.neg().bits() == u128.max_value
  expect min_value.bits() == U128 { high: 1 << 63, low: 0 }
}

test "a number comes back from its raw form" (units: i128) {
  x = Fixed.from_units(units)
  expect Fixed.from_bits(x.bits()) == x
}

test "negative numbers come before positive ones" {
  expect [min_value, one.neg(), unit.neg(), zero, unit, one, max_value].is_sorted()
}

test "floor rounds toward negative infinity" {
  expect unit.floor() == 0
  expect unit.neg().floor() == -1
  expect Fixed.from_int(-7).floor() == -7
  expect max_value.floor() == Int.max_value()
  expect Fixed.from_int(Int.min_value()) == min_value
}

test "sums carry between the fraction and the integer" {
  almost_one = one.sub(unit)
  expect almost_one.bits() == U128 { high: 0, low: u64.max_value() }
  expect almost_one.add(unit) == one
}

test "one unit past either end overflows" {
  expect max_value.add(unit) fails :overflow
  expect min_value.sub(unit) fails :overflow
  expect min_value.neg() fails :overflow
  expect min_value.abs() fails :overflow
  expect min_value.add(unit).abs() == max_value
  expect max_value.abs() == max_value
}
