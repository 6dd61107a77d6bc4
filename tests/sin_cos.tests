import random { Rng }
import sixtyfour { Fixed, max_value, min_value, one, tau, unit, zero }
import u128 { U128 }
import ./measures { Measure }
import ./model
import ./samples { half, quarter }

// In thousandths of a unit. Anything below 1000 would keep the rule, so this fails well before
// that.
const allowed_error = 600

// Returns an angle that's within a few turns of zero.
fn any_angle(measure: Measure, edit rng: Rng) -> Fixed {
  whole = rng.between(-3 * measure.in_a_turn, 3 * measure.in_a_turn)
  Fixed.from_bits(U128 { high: u64.wrap(whole), low: samples.any_word(edit rng) })
}

// Returns where a step of the kernel's table starts. There are 1024 of them to a turn.
fn start_of_step(measure: Measure, step: Int) -> Fixed { measure.angle(i128(step) << 54) }

fn error_at(measure: Measure, angle: Fixed) -> Int {
  model.circle_error(angle, measure.in_a_turn, measure.cos(angle), measure.sin(angle))
}

test "the sine of a whole number of quarter turns is exact" {
  (angle, sine) =
    each(("0", 0), ("0.25", 1), ("0.5", 0), ("0.75", -1), ("-0.25", -1), ("1000000.25", 1))
  expect Fixed.parse(angle).sin() == Fixed.from_int(sine)
}

test "whole numbers of right angles have exact sines and cosines" {
  (degrees, sine, cosine) =
    each((0, 0, 1), (90, 1, 0), (180, 0, -1), (270, -1, 0), (-90, -1, 0), (450, 1, 0))
  expect Fixed.from_int(degrees).sin_degrees() == Fixed.from_int(sine)
  expect Fixed.from_int(degrees).cos_degrees() == Fixed.from_int(cosine)
}

// No number is a twelfth of a turn, so converting to turns first would miss these.
test "the sine of 30 degrees and the cosine of 60 are exactly a half" {
  expect Fixed.from_int(30).sin_degrees() == half and Fixed.from_int(60).cos_degrees() == half
  expect Fixed.from_int(210).sin_degrees() == half.neg()
  expect Fixed.from_int(-120).cos_degrees() == half.neg()
}

test "the smallest and the largest numbers are angles too" {
  expect min_value.cos() == one
  expect 6 <= unit.sin().units <= 7
  expect max_value.sin() == unit.sin().neg()
}

test "huge numbers of degrees are angles too" {
  expect Fixed.from_int(9_000_000_000_000_000_090).sin_degrees() == one
  expect Fixed.from_int(-9_000_000_000_000_000_180).cos_degrees() == one.neg()

  // 2^63 is 8 more than a multiple of 360.
  expect min_value.sin_degrees() == Fixed.from_int(-8).sin_degrees()
  expect max_value.cos_degrees() == Fixed.from_int(8).sub(unit).cos_degrees()
}

test "known sines are the cosines of their complements" {
  sine = Fixed.parse("0.125").sin()
  expect 13_043_817_825_332_782_212 <= sine.units <= 13_043_817_825_332_782_213
  expect Fixed.parse("0.125").cos() == sine

  smaller = Fixed.parse("0.0625").sin()
  expect 7_059_263_338_087_549_766 <= smaller.units <= 7_059_263_338_087_549_767
  expect Fixed.parse("0.1875").cos() == smaller
}

test "45 and 22.5 degrees have their known sines and cosines" {
  expect Fixed.from_int(45).sin_degrees().units == 13_043_817_825_332_782_212
  expect Fixed.from_int(45).cos_degrees().units == 13_043_817_825_332_782_212
  expect Fixed.parse("0.125").sin().units == 13_043_817_825_332_782_212
  expect Fixed.parse("22.5").sin_degrees().units == 7_059_263_338_087_549_767
  expect Fixed.parse("67.5").cos_degrees().units == 7_059_263_338_087_549_767
  expect Fixed.parse("-22.5").sin_degrees().units == -7_059_263_338_087_549_767
}

test "sines and cosines of turns are next to the values from Python's decimal module" {
  // Each row is an angle, and then its cosine and its sine rounded down, all in units.
  known: List<(i128, i128, i128)> = [
    (0x4000_0000, 0xffff_ffff_ffff_fffe, 0x1_921f_b544),
    (0x1999_9999_9999_9999, 0xcf1b_bcdc_bfa5_3e0d, 0x9679_1823_aad2_ef6a),
    (0x3fff_ff00_0000_0000, 0x648_7ed5_110b, 0xffff_ffff_ffec_42c3),
    (0x5555_5555_5555_5555, -0x7fff_ffff_ffff_ffff, 0xddb3_d742_c265_539e),
    (0x9e37_79b9_7f4a_7c15, -0xbcc4_34f0_6f41_a34d, -0xacec_ee92_9e60_8913),
    (0xfedc_ba98_7654_3210, 0xffe6_72d0_d95f_e94f, -0x725_df5d_2b1f_e6bd),
  ]

  for (angle, cosine, sine) in known {
    expect cosine <= Fixed.from_units(angle).cos().units <= cosine + 1
    expect sine <= Fixed.from_units(angle).sin().units <= sine + 1
  }
}

test "sines and cosines of degrees are next to the values from Python's decimal module" {
  // Each row is an angle, and then its cosine and its sine in units, rounded down.
  known: List<(Text, i128, i128)> = [
    ("0.000001", 0xffff_ffff_ffff_f506, 0x4a_f619_1b06),
    ("1", 0xfff6_04bf_ad7c_4dce, 0x477_c2ca_e277_4795),
    ("33.3", 0xd5f7_78a2_d530_b6e0, 0x8c8c_c268_0f4a_dc3c),
    ("89.999", 0x1_24d1_5211_536d, 0xffff_ffff_5888_e8d0),
    ("-200.7", -0xef79_428f_a717_1420, 0x5a7d_53cd_fd99_2ac4),
    ("123456789.123", -0xfcc2_fc37_f618_5686, -0x2897_05e2_112c_cf97),
  ]

  for (degrees, cosine, sine) in known {
    expect cosine <= Fixed.parse(degrees).cos_degrees().units <= cosine + 1
    expect sine <= Fixed.parse(degrees).sin_degrees().units <= sine + 1
  }
}

test "`sin` counts turns, and not degrees" { expect Fixed.from_int(90).sin() == zero }

test "360 times as many degrees have the same sine and cosine as turns" (seed: u64) {
  var rng = random.new(seed)
  for _ in 0..200 {
    turns = Fixed.from_units(samples.any_number(edit rng).units / 360)
    degrees = Fixed.from_units(turns.units * 360)
    expect degrees.sin_degrees() == turns.sin() and degrees.cos_degrees() == turns.cos()
  }
}

test "0.1 turns is rounded, so its sine isn't that of 36 degrees" {
  expect Fixed.from_int(36).sin_degrees().units == 10_842_724_119_340_052_334
  expect Fixed.parse("0.1").sin().units == 10_842_724_119_340_052_336
}

test "tau is the number nearest to 2 pi" {
  expect tau.units == 115_904_311_329_233_965_478
  expect "{tau}" == "6.2831853071795864769"
}

test "dividing radians by tau gives turns" {
  radian = one.div(tau)
  expect radian.units == 2_935_890_503_282_001_227
  expect radian.sin().units == 15_522_399_902_203_605_026
}

test "sines and cosines are accurate for whole degrees" {
  for degrees in 0..360 {
    expect error_at(:degrees, Fixed.from_int(degrees)) <= allowed_error
  }
}

test "sines and cosines are accurate for edge values" {
  measure = each(Measure.all)
  for angle in samples.edges() { expect error_at(measure, angle) <= allowed_error }
}

test "sines and cosines are accurate where any two table steps meet" {
  measure = each(Measure.all)
  for step in 0..1024 {
    start = start_of_step(measure, step)
    for angle in [start.sub(unit), start, start.add(unit)] {
      expect error_at(measure, angle) <= allowed_error
    }
  }
}

test "sines and cosines are accurate for random angles" (seed: u64) {
  measure = each(Measure.all)
  var rng = random.new(seed)
  for _ in 0..50 {
    expect error_at(measure, any_angle(measure, edit rng)) <= allowed_error
  }

  for _ in 0..25 {
    expect error_at(measure, samples.any_number(edit rng)) <= allowed_error
  }
}

test "mirroring or turning an angle does just that to its sine and cosine" (seed: u64) {
  measure = each(Measure.all)
  most_turns = Int.max_value() / measure.in_a_turn - 4  // This leaves room for the angle.
  var rng = random.new(seed)
  for _ in 0..200 {
    angle = any_angle(measure, edit rng)
    (cosine, sine) = (measure.cos(angle), measure.sin(angle))
    expect measure.sin(angle.neg()) == sine.neg() and measure.cos(angle.neg()) == cosine

    turned = angle.add(measure.right_angle())
    expect measure.sin(turned) == cosine and measure.cos(turned) == sine.neg()

    whole_turns = Fixed.from_int(measure.in_a_turn * rng.below(most_turns))
    for same in [angle.add(whole_turns), angle.sub(whole_turns)] {
      expect measure.sin(same) == sine and measure.cos(same) == cosine
    }
  }
}

test "the sine doesn't decrease where any two table steps meet" {
  measure = each(Measure.all)
  for step in -255..=256 {
    start = start_of_step(measure, step)
    expect measure.sin(start.sub(unit)) <= measure.sin(start)
    if step < 256 { expect measure.sin(start) <= measure.sin(start.add(unit)) }
  }
}

// The sine is nearly flat there, so it could only go down right beside a place where it goes up.
test "the sine doesn't waver where it gains a unit near the peak" (seed: u64) {
  var rng = random.new(seed)
  for bits in 31..60 {
    var below = quarter.units - (1 << bits) - rng.below(1 << bits), above = quarter.units
    start = Fixed.from_units(below).sin()
    while above - below > 1 {
      middle = (below + above) / 2
      if Fixed.from_units(middle).sin() > start { above = middle } else { below = middle }
    }

    for offset in -50..50 {
      angle = Fixed.from_units(below + offset)
      expect angle.sin() <= angle.add(unit).sin()
    }
  }
}
