import random { Rng }
import sixtyfour { Fixed, max_value, min_value, unit, zero }
import u128 { U128 }
import ./model
import ./samples

// The error that kernels/exponential.stet works out, in thousandths of a unit. SPEC.md allows 1000.
const allowed_error = 800

// Half of these have the largest results, which need the most bits.
fn any_exponent(edit rng: Rng) -> Fixed {
  whole = if rng.below(2) == 0 { 62 } else { rng.between(-67, 62) }
  Fixed.from_bits(U128 { high: u64.wrap(whole), low: samples.any_word(edit rng) })
}

test "exp2 of a whole number is exact" {
  for n in -64..63 {
    expect Fixed.from_int(n).exp2() == Fixed.from_units(i128(1) << (n + 64))
  }
}

test "exp2 overflows from 63 up" {
  expect each(Fixed.from_int(63), Fixed.from_int(64), max_value).exp2() fails :overflow
}

test "a power that's below half a unit is zero" {
  expect each(min_value, Fixed.from_int(-66), Fixed.from_int(-65).sub(unit)).exp2() == zero
}

test "a power that's exactly half a unit rounds up" { expect Fixed.from_int(-65).exp2() == unit }

test "exp2 is next to the values from Python's decimal module" {
  // Each pair is an input and its power rounded down, both in units.
  known: List<(i128, i128)> = [
    (0x8000_0000_0000_0000, 0x1_6a09_e667_f3bc_c908),
    (-0x8000_0000_0000_0000, 0xb504_f333_f9de_6484),
    (0x1, 0x1_0000_0000_0000_0000),
    (-0x1, 0xffff_ffff_ffff_ffff),
    (0x1999_9999_9999_9999, 0x1_125f_bee2_5066_4262),
    (0xa_5555_5555_5555_5555, 0x50a_28be_635c_a2b8_87cd),
    (-0x3c_1234_5678_9abc_def0, 0xf),
    (0x3e_8000_0000_0000_0000, 0x5a82_7999_fcef_3242_2cbe_c4d9_baa5_5f4f),
    (0x3e_fedc_ba98_7654_3210, 0x7f9b_355d_6efa_d9a5_1b17_1ba4_ca0e_56ee),
    (0x3e_ffff_ffff_ffff_ffff, 0x7fff_ffff_ffff_ffff_a746_f404_1718_432a),
  ]

  for (input, below) in known {
    expect below <= Fixed.from_units(input).exp2().units <= below + 1
  }
}

test "exp2 is accurate for edge values" {
  for x in samples.edges() {
    if x.floor() < 63 { expect model.exp2_error(x, x.exp2()) <= allowed_error }
  }
}

test "exp2 is accurate at both ends of every table step" {
  for step in 0..256 {
    for offset in [0, (1 << 56) - 1] {
      x = Fixed.from_units((i128(62 * 256 + step) << 56) + offset)
      expect model.exp2_error(x, x.exp2()) <= allowed_error
    }
  }
}

test "exp2 is accurate for random numbers" (seed: u64) {
  var rng = random.new(seed)
  for _ in 0..50 {
    x = any_exponent(edit rng)
    expect model.exp2_error(x, x.exp2()) <= allowed_error
  }
}

test "exp2 doesn't decrease where any two table steps meet" {
  for step in -67 * 256..63 * 256 {
    x = Fixed.from_units(i128(step) << 56)
    expect x.sub(unit).exp2() <= x.exp2()
  }
}

test "exp2 of a random number is at least that of the number before it" (seed: u64) {
  var rng = random.new(seed)
  for _ in 0..1000 {
    x = any_exponent(edit rng)
    expect x.sub(unit).exp2() <= x.exp2()
  }
}
