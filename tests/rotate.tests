import random
import sixtyfour { Fixed, max_value, min_value, one, rotate, rotate_degrees, unit, zero }
import ./model
import ./samples { eighth, half, quarter }

fn agrees_with_model(x: Fixed, y: Fixed, angle: Fixed) -> Bool {
  (expected_x, expected_y) = model.rotate(x, y, angle.cos(), angle.sin())
  (new_x, new_y) = rotate(x, y, angle) catch e {
    return expected_x == :failure(e) or expected_y == :failure(e)
  }

  expected_x == :number(new_x) and expected_y == :number(new_y)
}

test "a quarter turn is exact" {
  (three, four) = (Fixed.from_int(3), Fixed.from_int(4))
  expect rotate(three, four, quarter) == (four.neg(), three)
}

test "rotating (1, 0) gives the cosine and the sine" (units: i128) {
  angle = Fixed.from_units(units)
  expect rotate(one, zero, angle) == (angle.cos(), angle.sin())
}

test "each part is rounded only once" { expect rotate(unit, unit, eighth) == (zero, unit) }

test "a rotation overflows only if a part doesn't fit" {
  expect rotate(min_value, zero, quarter) == (zero, min_value)
  expect rotate(min_value, zero, half) fails :overflow
  expect rotate(max_value, max_value, quarter) == (max_value.neg(), max_value)
  expect rotate(max_value, max_value, eighth) fails :overflow
}

// Halving an odd count of units makes a tie, as it does for about half of these angles.
test "tied parts agree with the model" (seed: u64) {
  var rng = random.new(seed)
  for _ in 0..50 {
    angle = Fixed.from_units(rng.next())
    expect agrees_with_model(half, zero, angle) and agrees_with_model(half, half.neg(), angle)
  }
}

test "rotations of edge values agree with the model" {
  angle = each(zero, unit, eighth, quarter, half.sub(unit), half, quarter.neg(), max_value)
  edges = samples.edges()
  for x in edges {
    for y in edges { expect agrees_with_model(x, y, angle) }
  }
}

test "random rotations agree with the model" (seed: u64) {
  var rng = random.new(seed)
  for _ in 0..200 {
    (x, y) = samples.any_vector(edit rng)
    expect agrees_with_model(x, y, samples.any_number(edit rng))
  }
}

test "mirroring or turning a scene does just that to a rotation" (seed: u64) {
  var rng = random.new(seed)
  for _ in 0..200 {
    // Halving the parts leaves room for every rotation.
    (long_x, long_y) = samples.any_vector(edit rng)
    (x, y) = (Fixed.from_units(long_x.units / 2), Fixed.from_units(long_y.units / 2))
    angle = Fixed.from_units(samples.any_word(edit rng))
    (new_x, new_y) = rotate(x, y, angle)
    expect rotate(x, y.neg(), angle.neg()) == (new_x, new_y.neg())
    expect rotate(y.neg(), x, angle) == (new_y.neg(), new_x)
    expect rotate(x, y, angle.add(quarter)) == (new_y.neg(), new_x)
  }
}

fn agrees_with_model_in_degrees(x: Fixed, y: Fixed, degrees: Fixed) -> Bool {
  (expected_x, expected_y) = model.rotate(x, y, degrees.cos_degrees(), degrees.sin_degrees())
  (new_x, new_y) = rotate_degrees(x, y, degrees) catch e {
    return expected_x == :failure(e) or expected_y == :failure(e)
  }

  expected_x == :number(new_x) and expected_y == :number(new_y)
}

test "known rotations by degrees" {
  (three, four) = (Fixed.from_int(3), Fixed.from_int(4))
  expect rotate_degrees(three, four, Fixed.from_int(90)) == (four.neg(), three)
  expect rotate_degrees(three, four, Fixed.from_int(-270)) == (four.neg(), three)
  expect rotate_degrees(three, four, Fixed.from_int(180)) == (three.neg(), four.neg())
  expect rotate_degrees(unit, unit, Fixed.from_int(45)) == (zero, unit)

  part = Fixed.from_units(130_438_178_253_327_822_120)
  expect rotate_degrees(Fixed.from_int(10), zero, Fixed.from_int(135)) == (part.neg(), part)
}

test "a rotation by degrees overflows only if a part doesn't fit" {
  expect rotate_degrees(min_value, zero, Fixed.from_int(90)) == (zero, min_value)
  expect rotate_degrees(min_value, zero, Fixed.from_int(180)) fails :overflow
  expect rotate_degrees(max_value, max_value, Fixed.from_int(45)) fails :overflow
}

// The sine of 30 degrees is a half, so an odd count of units along an axis makes a tie.
test "rotations of edge values by degrees agree with the model" {
  degrees = each(unit, Fixed.from_int(30), Fixed.from_int(-120), min_value, max_value)
  edges = samples.edges()
  for x in edges {
    for y in edges { expect agrees_with_model_in_degrees(x, y, degrees) }
  }
}

test "random rotations by degrees agree with the model" (seed: u64) {
  var rng = random.new(seed)
  for _ in 0..200 {
    (x, y) = samples.any_vector(edit rng)
    expect agrees_with_model_in_degrees(x, y, samples.any_number(edit rng))
  }
}

test "a rotation by degrees is symmetric, and is the same as one by turns" (seed: u64) {
  var rng = random.new(seed)
  for _ in 0..200 {
    // Halving the parts leaves room for every rotation.
    (long_x, long_y) = samples.any_vector(edit rng)
    (x, y) = (Fixed.from_units(long_x.units / 2), Fixed.from_units(long_y.units / 2))
    degrees = Fixed.from_units(samples.any_number(edit rng).units / 2)
    (new_x, new_y) = rotate_degrees(x, y, degrees)
    expect rotate_degrees(x, y.neg(), degrees.neg()) == (new_x, new_y.neg())
    expect rotate_degrees(y.neg(), x, degrees) == (new_y.neg(), new_x)
    expect rotate_degrees(x, y, degrees.add(Fixed.from_int(90))) == (new_y.neg(), new_x)

    turns = Fixed.from_units(degrees.units / 360)
    expect rotate_degrees(x, y, Fixed.from_units(turns.units * 360)) == rotate(x, y, turns)
  }
}
