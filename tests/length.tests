import random
import sixtyfour { Fixed, length, max_value, min_value, one, unit, zero }
import ./model { outcome }
import ./samples

fn whole(n: Int) -> Fixed { Fixed.from_int(n) }

fn units(n: i128) -> Fixed { Fixed.from_units(n) }

test "known lengths" {
  expect length(whole(3_000_000_000), whole(4_000_000_000)) == whole(5_000_000_000)
  expect length(whole(2), whole(-3), whole(6)) == whole(7)
  expect length(zero, zero) == zero
  expect length(one, one) == units(26_087_635_650_665_564_424)
  expect length(one, one) == whole(2).sqrt()
}

test "a short vector keeps its length" {
  expect length(units(3), units(4)) == units(5)
  expect length(units(2), units(2)) == units(2)
  expect length(Fixed.parse("0.0000000001"), zero) == Fixed.parse("0.0000000001")
}

test "a length overflows only if it doesn't fit" {
  expect length(max_value, one.sub(unit)) == max_value
  expect length(max_value, one) fails :overflow
  expect length(min_value, zero) fails :overflow
  expect length(min_value, min_value, min_value) fails :overflow
  expect length(max_value, max_value, max_value) fails :overflow
}

test "lengths of edge values agree with the model" {
  edges = samples.edges()
  for x in edges {
    for y in edges {
      expect outcome(() => length(x, y)) == model.length([x, y])
      expect outcome(() => length(x, y, y)) == model.length([x, y, y])
    }
  }
}

test "random lengths agree with the model, whatever the order and the signs" (seed: u64) {
  var rng = random.new(seed)
  for _ in 0..100 {
    (x, y) = samples.any_vector(edit rng)
    z = samples.any_number(edit rng)
    expect outcome(() => length(x, y)) == model.length([x, y])

    expected = model.length([x, y, z])
    expect outcome(() => length(x, y, z)) == expected
    expect outcome(() => length(y, x, z)) == expected
    expect outcome(() => length(y, z, x)) == expected
    if x != min_value { expect outcome(() => length(x.neg(), y, z)) == expected }
  }
}

// An estimate can't settle these. The first sum is a square, and the second is one less than that.
test "lengths on and just below a whole unit are exact" (seed: u64) {
  var rng = random.new(seed)
  for _ in 0..100 {
    n = i128(samples.any_word(edit rng) >> 2) + 1
    expect length(units(2 * n * n), units(2 * n), unit) == units(2 * n * n + 1)
    expect length(units(2 * n * n), units(2 * n)) == units(2 * n * n)
  }
}
