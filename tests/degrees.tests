import random { Rng }
import sixtyfour { Fixed, heading, max_value, min_value, one, unit, zero }
import u128 { U128 }
import ./model
import ./samples { half }

// In thousandths of a unit, as for angles in turns.
const allowed_error = 600

const right_angle: Fixed = Fixed.from_int(90)

fn any_degrees(edit rng: Rng) -> Fixed {
  Fixed.from_bits(U128 { high: u64.wrap(rng.between(-999, 999)), low: samples.any_word(edit rng) })
}

// Returns where a step of the kernel's table starts. There are 1024 of them to a turn.
fn start_of_step(step: Int) -> Fixed { Fixed.from_units((i128(step) * 360) << 54) }

fn error_at(degrees: Fixed) -> Int {
  model.circle_error_degrees(degrees, degrees.cos_degrees(), degrees.sin_degrees())
}

test "whole numbers of right angles have exact sines and cosines" {
  (degrees, sine, cosine) =
    each((0, 0, 1), (90, 1, 0), (180, 0, -1), (270, -1, 0), (-90, -1, 0), (450, 1, 0))
  expect Fixed.from_int(degrees).sin_degrees() == Fixed.from_int(sine)
  expect Fixed.from_int(degrees).cos_degrees() == Fixed.from_int(cosine)
}

// No number is a twelfth of a turn, so converting to turns first would miss these.
test "the sine of 30 degrees and the cosine of 60 are exactly a half" {
  expect Fixed.from_int(30).sin_degrees() == half and Fixed.from_int(60).cos_degrees() == half
  expect Fixed.from_int(210).sin_degrees() == half.neg()
  expect Fixed.from_int(-120).cos_degrees() == half.neg()
}

test "45 and 22.5 degrees have their known sines and cosines" {
  expect Fixed.from_int(45).sin_degrees().units == 13_043_817_825_332_782_212
  expect Fixed.from_int(45).cos_degrees().units == 13_043_817_825_332_782_212
  expect Fixed.parse("0.125").sin().units == 13_043_817_825_332_782_212
  expect Fixed.parse("22.5").sin_degrees().units == 7_059_263_338_087_549_767
  expect Fixed.parse("67.5").cos_degrees().units == 7_059_263_338_087_549_767
  expect Fixed.parse("-22.5").sin_degrees().units == -7_059_263_338_087_549_767
}

test "huge numbers of degrees are angles too" {
  expect Fixed.from_int(9_000_000_000_000_000_090).sin_degrees() == one
  expect Fixed.from_int(-9_000_000_000_000_000_180).cos_degrees() == one.neg()

  // 2^63 is 8 more than a multiple of 360.
  expect min_value.sin_degrees() == Fixed.from_int(-8).sin_degrees()
  expect max_value.cos_degrees() == Fixed.from_int(8).sub(unit).cos_degrees()
}

test "the other calls still count turns" {
  expect right_angle.sin() == zero
  expect heading(Fixed.from_int(5), Fixed.from_int(5)) == Fixed.parse("0.125")
}

test "an angle that's exact both ways gives the same bits both ways" (seed: u64) {
  var rng = random.new(seed)
  for _ in 0..200 {
    turns = Fixed.from_units(samples.any_number(edit rng).units / 360)
    degrees = Fixed.from_units(turns.units * 360)
    expect degrees.sin_degrees() == turns.sin() and degrees.cos_degrees() == turns.cos()
  }
}

test "0.1 turns is rounded, so its sine isn't that of 36 degrees" {
  expect Fixed.from_int(36).sin_degrees().units == 10_842_724_119_340_052_334
  expect Fixed.parse("0.1").sin().units == 10_842_724_119_340_052_336
}

test "sines and cosines of degrees are next to the values from Python's decimal module" {
  // Each row is an angle, and then its cosine and its sine in units, rounded down.
  known: List<(Text, i128, i128)> = [
    ("0.000001", 0xffff_ffff_ffff_f506, 0x4a_f619_1b06),
    ("1", 0xfff6_04bf_ad7c_4dce, 0x477_c2ca_e277_4795),
    ("33.3", 0xd5f7_78a2_d530_b6e0, 0x8c8c_c268_0f4a_dc3c),
    ("89.999", 0x1_24d1_5211_536d, 0xffff_ffff_5888_e8d0),
    ("-200.7", -0xef79_428f_a717_1420, 0x5a7d_53cd_fd99_2ac4),
    ("123456789.123", -0xfcc2_fc37_f618_5686, -0x2897_05e2_112c_cf97),
  ]

  for (degrees, cosine, sine) in known {
    expect cosine <= Fixed.parse(degrees).cos_degrees().units <= cosine + 1
    expect sine <= Fixed.parse(degrees).sin_degrees().units <= sine + 1
  }
}

test "sines and cosines are accurate for whole degrees and edge values" {
  for degrees in 0..360 { expect error_at(Fixed.from_int(degrees)) <= allowed_error }
  for degrees in samples.edges() { expect error_at(degrees) <= allowed_error }
}

test "sines and cosines of degrees are accurate where any two table steps meet" {
  for step in 0..1024 {
    start = start_of_step(step)
    for degrees in [start.sub(unit), start, start.add(unit)] {
      expect error_at(degrees) <= allowed_error
    }
  }
}

test "sines and cosines are accurate for random degrees" (seed: u64) {
  var rng = random.new(seed)
  for _ in 0..25 {
    expect error_at(any_degrees(edit rng)) <= allowed_error
    expect error_at(samples.any_number(edit rng)) <= allowed_error
  }
}

test "mirroring or turning an angle in degrees does just that to its sine and cosine" (seed: u64) {
  var rng = random.new(seed)
  for _ in 0..200 {
    degrees = any_degrees(edit rng)
    (cosine, sine) = (degrees.cos_degrees(), degrees.sin_degrees())
    expect degrees.neg().sin_degrees() == sine.neg() and degrees.neg().cos_degrees() == cosine

    turned = degrees.add(right_angle)
    expect turned.sin_degrees() == cosine and turned.cos_degrees() == sine.neg()

    later = degrees.add(Fixed.from_int(360 * rng.between(-(1 << 54), 1 << 54)))
    expect later.sin_degrees() == sine and later.cos_degrees() == cosine
  }
}

test "the sine of degrees doesn't decrease where any two table steps meet" {
  for step in -255..=256 {
    start = start_of_step(step)
    expect start.sub(unit).sin_degrees() <= start.sin_degrees()
    if step < 256 { expect start.sin_degrees() <= start.add(unit).sin_degrees() }
  }
}
