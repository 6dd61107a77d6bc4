import random { Rng }
import sixtyfour { Fixed, max_value, min_value, one, tau, unit, zero }
import u128 { U128 }
import ./model
import ./samples { quarter }

// In thousandths of a unit. Anything below 1000 would keep the rule, so this fails well before
// that.
const allowed_error = 600

fn any_angle(edit rng: Rng) -> Fixed {
  Fixed.from_bits(U128 { high: u64.wrap(rng.between(-3, 3)), low: samples.any_word(edit rng) })
}

fn error_at(angle: Fixed) -> Int { model.circle_error(angle, angle.cos(), angle.sin()) }

test "the sine of a whole number of quarter turns is exact" {
  (angle, sine) =
    each(("0", 0), ("0.25", 1), ("0.5", 0), ("0.75", -1), ("-0.25", -1), ("1000000.25", 1))
  expect Fixed.parse(angle).sin() == Fixed.from_int(sine)
}

test "the smallest and the largest numbers are angles too" {
  expect min_value.cos() == one
  expect 6 <= unit.sin().units <= 7
  expect max_value.sin() == unit.sin().neg()
}

test "known sines are the cosines of their complements" {
  sine = Fixed.parse("0.125").sin()
  expect 13_043_817_825_332_782_212 <= sine.units <= 13_043_817_825_332_782_213
  expect Fixed.parse("0.125").cos() == sine

  smaller = Fixed.parse("0.0625").sin()
  expect 7_059_263_338_087_549_766 <= smaller.units <= 7_059_263_338_087_549_767
  expect Fixed.parse("0.1875").cos() == smaller
}

test "tau is the number nearest to 2 pi" {
  expect tau.units == 115_904_311_329_233_965_478
  expect "{tau}" == "6.2831853071795864769"
}

test "dividing radians by tau gives turns" {
  radian = one.div(tau)
  expect radian.units == 2_935_890_503_282_001_227
  expect radian.sin().units == 15_522_399_902_203_605_026
}

test "sines and cosines are next to the values from Python's decimal module" {
  // Each row is an angle, and then its cosine and its sine rounded down, all in units.
  known: List<(i128, i128, i128)> = [
    (0x4000_0000, 0xffff_ffff_ffff_fffe, 0x1_921f_b544),
    (0x1999_9999_9999_9999, 0xcf1b_bcdc_bfa5_3e0d, 0x9679_1823_aad2_ef6a),
    (0x3fff_ff00_0000_0000, 0x648_7ed5_110b, 0xffff_ffff_ffec_42c3),
    (0x5555_5555_5555_5555, -0x7fff_ffff_ffff_ffff, 0xddb3_d742_c265_539e),
    (0x9e37_79b9_7f4a_7c15, -0xbcc4_34f0_6f41_a34d, -0xacec_ee92_9e60_8913),
    (0xfedc_ba98_7654_3210, 0xffe6_72d0_d95f_e94f, -0x725_df5d_2b1f_e6bd),
  ]

  for (angle, cosine, sine) in known {
    expect cosine <= Fixed.from_units(angle).cos().units <= cosine + 1
    expect sine <= Fixed.from_units(angle).sin().units <= sine + 1
  }
}

test "sines and cosines are accurate for edge values" {
  for angle in samples.edges() { expect error_at(angle) <= allowed_error }
}

test "sines and cosines are accurate where any two table steps meet" {
  for step in 0..1024 {
    for offset in [-1, 0, 1] {
      expect error_at(Fixed.from_units((i128(step) << 54) + offset)) <= allowed_error
    }
  }
}

test "sines and cosines are accurate for random angles" (seed: u64) {
  var rng = random.new(seed)
  for _ in 0..50 { expect error_at(any_angle(edit rng)) <= allowed_error }
}

test "mirroring or turning an angle does just that to its sine and cosine" (seed: u64) {
  var rng = random.new(seed)
  for _ in 0..200 {
    angle = any_angle(edit rng)
    expect angle.neg().sin() == angle.sin().neg() and angle.neg().cos() == angle.cos()
    expect angle.add(quarter).sin() == angle.cos() and angle.add(quarter).cos() == angle.sin().neg()

    later = angle.add(Fixed.from_int(rng.between(-(1 << 62), 1 << 61)))
    expect later.sin() == angle.sin() and later.cos() == angle.cos()
  }
}

test "the sine doesn't decrease where any two table steps meet" {
  for step in -255..=256 {
    angle = Fixed.from_units(i128(step) << 54)
    expect angle.sub(unit).sin() <= angle.sin()
    if step < 256 { expect angle.sin() <= angle.add(unit).sin() }
  }
}

// The sine is nearly flat there, so it could only go down right beside a place where it goes up.
test "the sine doesn't waver where it gains a unit near the peak" (seed: u64) {
  var rng = random.new(seed)
  for bits in 31..60 {
    var below = quarter.units - (1 << bits) - rng.below(1 << bits), above = quarter.units
    start = Fixed.from_units(below).sin()
    while above - below > 1 {
      middle = (below + above) / 2
      if Fixed.from_units(middle).sin() > start { above = middle } else { below = middle }
    }

    for offset in -50..50 {
      angle = Fixed.from_units(below + offset)
      expect angle.sin() <= angle.add(unit).sin()
    }
  }
}
