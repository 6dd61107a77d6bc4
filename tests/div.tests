import random
import sixtyfour { Fixed, max_value, min_value, one, unit, zero }
import ./model { outcome }
import ./samples

test "thirds round to the nearer neighbor" {
  three = Fixed.from_int(3)
  expect one.div(three) == Fixed.from_units(0x5555_5555_5555_5555)
  expect Fixed.from_int(-2).div(three) == Fixed.from_units(-0xaaaa_aaaa_aaaa_aaab)
}

test "a tied quotient goes to the even neighbor" {
  (units, halved) = each((1, 0), (3, 2), (5, 2), (7, 4), (-1, 0), (-3, -2), (-5, -2))
  expect Fixed.from_units(units).div(Fixed.from_int(2)) == Fixed.from_units(halved)
  expect Fixed.from_units(units).div(Fixed.from_int(-2)) == Fixed.from_units(-halved)
}

test "dividing by zero is reported as that, whatever is divided" {
  expect each(zero, one, min_value).div(zero) fails :division_by_zero
}

test "a quotient that doesn't fit overflows" {
  expect one.div(unit) fails :overflow
  expect min_value.div(one.neg()) fails :overflow
  expect max_value.div(one.sub(unit)) fails :overflow
  expect Fixed.from_units(1 << 63).div(unit) fails :overflow
  expect Fixed.from_units(-(1 << 63)).div(unit) == min_value
  expect min_value.div(min_value) == one
}

test "quotients of edge values agree with the model" {
  edges = samples.edges()
  for a in edges {
    for b in edges { expect outcome(() => a.div(b)) == model.div(a, b) }
  }
}

test "random quotients agree with the model" (seed: u64) {
  var rng = random.new(seed)
  for _ in 0..200 {
    a = samples.any_number(edit rng)
    b = samples.any_number(edit rng)
    expect outcome(() => a.div(b)) == model.div(a, b)
  }
}

// A remainder just below the divisor makes long division's guess overflow a word.
test "quotients that are almost whole agree with the model" (seed: u64) {
  var rng = random.new(seed)
  for _ in 0..200 {
    b = samples.any_number(edit rng)
    multiple = b.mul(Fixed.from_int(rng.between(-4, 4))) catch :overflow { continue }
    a = multiple.add(Fixed.from_units(rng.between(-2, 2))) catch :overflow { continue }
    expect outcome(() => a.div(b)) == model.div(a, b)
  }
}
