import random
import sixtyfour { Fixed, max_value, min_value, unit, zero }
import ./model { outcome }
import ./samples

test "known square roots" {
  expect zero.sqrt() == zero
  expect unit.sqrt() == Fixed.from_units(1 << 32)
  expect Fixed.from_int(144).sqrt() == Fixed.from_int(12)
  expect Fixed.from_int(2).sqrt() == Fixed.from_units(0x1_6a09_e667_f3bc_c908)
  expect max_value.sqrt() == Fixed.from_units(0xb504_f333_f9de_6484_597d_89b3)
}

test "a negative number has no square root" {
  expect each(unit.neg(), min_value).sqrt() fails :out_of_domain
}

test "roots of edge values agree with the model" {
  for x in samples.edges() { expect outcome(() => x.sqrt()) == model.sqrt(x) }
}

test "roots agree with the model at the ends and the middle of every table step" {
  for step in 128..512 {
    for shift in [0, 1, 55, 116, 117, 118] {
      for offset in [-1, 0, 1] {
        x = Fixed.from_units((i128(step) << shift) + offset)
        expect outcome(() => x.sqrt()) == model.sqrt(x)
      }
    }
  }
}

test "random roots agree with the model" (seed: u64) {
  var rng = random.new(seed)
  for _ in 0..200 {
    x = samples.any_positive(edit rng)
    expect outcome(() => x.sqrt()) == model.sqrt(x)
  }
}

// These have true roots on or very near a whole unit, where an estimate can't settle the answer.
test "roots of squares and their neighbors agree with the model" (seed: u64) {
  var rng = random.new(seed)
  for _ in 0..100 {
    root = Fixed.from_units(samples.any_positive(edit rng).units >> 32)
    square = root.mul(root)
    for offset in [-1, 0, 1] {
      x = Fixed.from_units(square.units + offset)
      expect outcome(() => x.sqrt()) == model.sqrt(x)
    }
  }
}
