import random
import sixtyfour { Fixed, heading, min_value, unit, zero }
import ./model
import ./samples { quarter }

// In thousandths of a unit. Anything below 1000 would keep the rule, so this fails well before
// that.
const allowed_error = 750

fn whole_heading(x: Int, y: Int) -> Fixed { heading(Fixed.from_int(x), Fixed.from_int(y)) }

fn error_at(x: Fixed, y: Fixed) -> Int { model.heading_error(x, y, heading(x, y)) }

fn are_whole_turns_apart(a: Fixed, b: Fixed) -> Bool { a.bits().low == b.bits().low }

test "headings on the axes and diagonals are exact" {
  (x, y, eighths) =
    each((5, 0, 0), (5, 5, 1), (0, 5, 2), (-5, 5, 3), (-5, 0, 4), (0, -5, -2), (5, -5, -1))
  expect whole_heading(x, y) == Fixed.from_units(i128(eighths) << 61)
}

test "a vector that's too long to measure has a heading" {
  expect heading(min_value, min_value) == Fixed.parse("-0.375")
}

test "a heading just below the negative x axis is negative" {
  expect -(1 << 63) <= heading(min_value, unit.neg()).units <= -(1 << 63) + 1
}

test "the zero vector has no heading" { expect heading(zero, zero) fails :out_of_domain }

test "the heading of (3, 4) is the same at any size, and in any mirror" {
  h = whole_heading(3, 4)
  expect 2_722_437_224_269_746_380 <= h.units <= 2_722_437_224_269_746_381
  expect heading(Fixed.from_units(3), Fixed.from_units(4)) == h
  expect whole_heading(6_000_000_000_000_000_000, 8_000_000_000_000_000_000) == h
  expect whole_heading(3, -4) == h.neg()
  expect whole_heading(4, 3) == quarter.sub(h)
  expect whole_heading(-4, 3) == quarter.add(h)
}

test "headings are next to the values from Python's decimal module" {
  // Each row is a vector, and its heading in units, rounded down.
  known: List<(Int, Int, i128)> = [
    (2, 1, 1_361_218_612_134_873_190),
    (1, 1000, 4_608_750_128_902_735_483),
    (-7, 3, 8_034_654_086_643_513_754),
    (-1, -10, -4_904_302_268_751_104_474),
    (1_000_001, -1_000_000, -2_305_841_541_269_176_284),
    (Int.max_value(), 1, 0),
  ]

  for (x, y, below) in known { expect below <= whole_heading(x, y).units <= below + 1 }
}

test "headings are accurate for edge values" {
  edges = samples.edges()
  for x in edges {
    for y in edges {
      if x != zero or y != zero { expect error_at(x, y) <= allowed_error }
    }
  }
}

test "headings are accurate where any two table steps meet" {
  for step in 0..=256 {
    for offset in [-1, 0, 1] {
      y = Fixed.from_units((i128(step) << 118) + offset)
      expect error_at(Fixed.from_int(1 << 62), y) <= allowed_error
    }
  }
}

test "headings are accurate for random vectors" (seed: u64) {
  var rng = random.new(seed)
  for _ in 0..20 {
    (x, y) = samples.any_vector(edit rng)
    expect error_at(x, y) <= allowed_error
  }
}

test "stretching a vector keeps its heading" (seed: u64) {
  var rng = random.new(seed)
  for _ in 0..200 {
    (x, y) = samples.any_vector(edit rng)
    factor = samples.any_positive(edit rng).units
    if x.units.checked_mul(factor) is some(long_x) and y.units.checked_mul(factor) is some(long_y) {
      expect heading(Fixed.from_units(long_x), Fixed.from_units(long_y)) == heading(x, y)
    }
  }
}

test "mirroring or turning a vector does just that to its heading" (seed: u64) {
  var rng = random.new(seed)
  for _ in 0..200 {
    (x, y) = samples.any_vector(edit rng)
    if y == min_value { continue }  // Its negative doesn't fit.
    expect are_whole_turns_apart(heading(x, y.neg()), heading(x, y).neg())
    expect are_whole_turns_apart(heading(y.neg(), x), heading(x, y).add(quarter))
  }
}
