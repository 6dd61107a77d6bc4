import random { Rng }
import sixtyfour { Fixed, max_value, min_value, one, rotate, rotate_degrees, unit, zero }
import ./measures { Measure }
import ./model
import ./samples { eighth, half, quarter }

fn agrees_with_model(measure: Measure, x: Fixed, y: Fixed, angle: Fixed) -> Bool {
  (expected_x, expected_y) = model.rotate(x, y, measure.cos(angle), measure.sin(angle))
  (new_x, new_y) = measure.rotate(x, y, angle) catch e {
    return expected_x == :failure(e) or expected_y == :failure(e)
  }

  expected_x == :number(new_x) and expected_y == :number(new_y)
}

fn halved(x: Fixed) -> Fixed { Fixed.from_units(x.units / 2) }

// Halving the parts leaves room for every rotation.
fn any_rotatable_vector(edit rng: Rng) -> (Fixed, Fixed) {
  (x, y) = samples.any_vector(edit rng)
  (halved(x), halved(y))
}

test "whole numbers of quarter turns are exact" {
  measure = each(Measure.all)
  (three, four) = (Fixed.from_int(3), Fixed.from_int(4))
  expect measure.rotate(three, four, measure.right_angle()) == (four.neg(), three)
  expect measure.rotate(three, four, measure.angle(-3 * quarter.units)) == (four.neg(), three)
  expect measure.rotate(three, four, measure.angle(half.units)) == (three.neg(), four.neg())
}

test "rotating (1, 0) gives the cosine and the sine" (units: i128) {
  (measure, angle) = (each(Measure.all), Fixed.from_units(units))
  expect measure.rotate(one, zero, angle) == (measure.cos(angle), measure.sin(angle))
}

test "each part is rounded only once" {
  measure = each(Measure.all)
  expect measure.rotate(unit, unit, measure.angle(eighth.units)) == (zero, unit)
}

test "a long vector's rotation keeps the error of its rounded sine and cosine" {
  part = Fixed.from_units(130_438_178_253_327_822_120)
  expect rotate_degrees(Fixed.from_int(10), zero, Fixed.from_int(135)) == (part.neg(), part)

  long = Fixed.from_units(13_043_817_825_332_782_212_000_000_000)
  expect rotate_degrees(Fixed.from_int(1_000_000_000), zero, Fixed.from_int(45)) == (long, long)
}

test "a rotation overflows only if a part doesn't fit" {
  measure = each(Measure.all)
  expect measure.rotate(min_value, zero, measure.right_angle()) == (zero, min_value)
  expect measure.rotate(min_value, zero, measure.angle(half.units)) fails :overflow
  expect measure.rotate(max_value, max_value, measure.right_angle()) == (max_value.neg(), max_value)
  expect measure.rotate(max_value, max_value, measure.angle(eighth.units)) fails :overflow
}

// Halving an odd count of units makes a tie, as it does for about half of these angles.
test "tied parts agree with the model" (seed: u64) {
  measure = each(Measure.all)
  var rng = random.new(seed)
  for _ in 0..50 {
    angle = measure.angle(rng.next())
    expect agrees_with_model(measure, half, zero, angle)
    expect agrees_with_model(measure, half, half.neg(), angle)
  }
}

test "rotations of edge values agree with the model" {
  measure = each(Measure.all)
  angle = match measure {
    :turns => each(zero, unit, eighth, quarter, half.sub(unit), half, quarter.neg(), max_value)

    // The sine of 30 degrees is a half, so an odd count of units along an axis makes a tie.
    :degrees => each(unit, Fixed.from_int(30), Fixed.from_int(-120), min_value, max_value)
  }

  edges = samples.edges()
  for x in edges {
    for y in edges { expect agrees_with_model(measure, x, y, angle) }
  }
}

test "random rotations agree with the model" (seed: u64) {
  measure = each(Measure.all)
  var rng = random.new(seed)
  for _ in 0..200 {
    (x, y) = samples.any_vector(edit rng)
    expect agrees_with_model(measure, x, y, samples.any_number(edit rng))
  }
}

test "mirroring or turning a scene does just that to a rotation" (seed: u64) {
  measure = each(Measure.all)
  var rng = random.new(seed)
  for _ in 0..200 {
    (x, y) = any_rotatable_vector(edit rng)
    within_a_turn = measure.angle(samples.any_word(edit rng))
    for angle in [within_a_turn, halved(samples.any_number(edit rng))] {
      (new_x, new_y) = measure.rotate(x, y, angle)
      expect measure.rotate(x, y.neg(), angle.neg()) == (new_x, new_y.neg())
      expect measure.rotate(y.neg(), x, angle) == (new_y.neg(), new_x)
      expect measure.rotate(x, y, angle.add(measure.right_angle())) == (new_y.neg(), new_x)
    }
  }
}

test "a rotation by 360 times as many degrees is the same as one by turns" (seed: u64) {
  var rng = random.new(seed)
  for _ in 0..200 {
    (x, y) = any_rotatable_vector(edit rng)
    turns = Fixed.from_units(samples.any_number(edit rng).units / 360)
    expect rotate_degrees(x, y, Fixed.from_units(turns.units * 360)) == rotate(x, y, turns)
  }
}
