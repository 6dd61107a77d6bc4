import random
import sixtyfour { Fixed, max_value, min_value, one, unit, zero }
import ./model { outcome }
import ./samples { half }

test "whole numbers multiply exactly" {
  expect Fixed.from_int(-6).mul(Fixed.from_int(7)) == Fixed.from_int(-42)
  expect min_value.mul(one) == min_value
  expect max_value.mul(zero) == zero
}

test "a tied product goes to the even neighbor" {
  (units, halved) = each((1, 0), (3, 2), (5, 2), (7, 4), (-1, 0), (-3, -2), (-5, -2))
  expect Fixed.from_units(units).mul(half) == Fixed.from_units(halved)
}

test "a product just past a tie goes to the nearer neighbor" {
  expect unit.mul(half.add(unit)) == unit
  expect Fixed.from_units(3).mul(half.sub(unit)) == unit
}

test "a product that doesn't fit overflows" {
  expect Fixed.from_int(1 << 32).mul(Fixed.from_int(1 << 31)) fails :overflow
  expect Fixed.from_int(1 << 32).mul(Fixed.from_int(-(1 << 31))) == min_value
  expect min_value.mul(one.neg()) fails :overflow
  expect max_value.mul(max_value) fails :overflow
}

test "a product overflows if rounding takes it out of range" {
  // 3 times this is 2^128 - 1, so one and a half times it is half a unit past the largest number.
  third = Fixed.from_units(0x5555_5555_5555_5555_5555_5555_5555_5555)
  expect third.mul(one.add(half)) fails :overflow
  expect third.neg().mul(one.add(half)) == min_value
}

test "a product that's less than half a unit past the greatest number is that number" {
  a = Fixed.parse("9223372036854775807.00000000000000000005")
  b = Fixed.parse("1.0000000000000000001")
  expect a.mul(b) == max_value
  expect a.add(unit).mul(b) fails :overflow
}

test "products of edge values agree with the model" {
  edges = samples.edges()
  for a in edges {
    for b in edges { expect outcome(() => a.mul(b)) == model.mul(a, b) }
  }
}

test "random products agree with the model" (seed: u64) {
  var rng = random.new(seed)
  for _ in 0..200 {
    a = samples.any_number(edit rng)
    b = samples.any_number(edit rng)
    expect outcome(() => a.mul(b)) == model.mul(a, b)
  }
}
