import random
import sixtyfour { Fixed, min_value, unit, zero }
import ./model
import ./samples

// The error that kernels/logarithm.stet works out, in thousandths of a unit. SPEC.md allows 1000.
const allowed_error = 620

test "log2 of a power of two is exact" {
  for shift in 0..127 {
    expect Fixed.from_units(i128(1) << shift).log2() == Fixed.from_int(shift - 64)
  }
}

test "only a positive number has a logarithm" {
  expect each(zero, unit.neg(), min_value).log2() fails :out_of_domain
}

test "log2 goes down by a unit at 290" {
  expect Fixed.from_int(290).sub(unit).log2().units == 150_892_689_529_715_883_604
  expect Fixed.from_int(290).log2().units == 150_892_689_529_715_883_603
}

test "log2 is next to the values from Python's decimal module" {
  // Each pair is an input and its logarithm rounded down, both in units.
  known: List<(i128, i128)> = [
    (0x3_0000_0000_0000_0000, 0x1_95c0_1a39_fbd6_879f),
    (0xa_0000_0000_0000_0000, 0x3_5269_e12f_346e_2bf9),
    (0x1999_9999_9999_9999, -0x3_5269_e12f_346e_2c02),
    (0x1_0000_0000_0000_0001, 0x1),
    (0xffff_ffff_ffff_ffff, -0x2),
    (0x3, -0x3e_6a3f_e5c6_0429_7861),
    (0x7fff_ffff_ffff_ffff_ffff_ffff_ffff_ffff, 0x3e_ffff_ffff_ffff_ffff),
    (0x1_0ccc_cccc_cccc_cccd, 0x1205_08f5_47ed_f6d9),
    (0x1234_5678_9abc_def0_1234_5678_9abc_def0, 0x3c_2fac_092d_9f76_9774),
  ]

  for (input, below) in known {
    expect below <= Fixed.from_units(input).log2().units <= below + 1
  }
}

test "log2 is accurate for edge values" {
  for x in samples.edges() {
    if x > zero { expect model.log2_error(x, x.log2()) <= allowed_error }
  }
}

test "log2 is accurate at both ends of every table step" {
  for step in 256..512 {
    for shift in [56, 118] {
      for offset in [-1, 0] {
        x = Fixed.from_units((i128(step) << shift) + offset)
        expect model.log2_error(x, x.log2()) <= allowed_error
      }
    }
  }
}

test "log2 is accurate for random numbers" (seed: u64) {
  var rng = random.new(seed)
  for _ in 0..50 {
    x = samples.any_positive(edit rng)
    expect model.log2_error(x, x.log2()) <= allowed_error
  }
}
