// log2, exp2, sin, cos and heading may each return either neighbor of the true value, so a change
// to them could pass every other test and still split two peers that run different builds. These
// checksums pin the bits. Changing one is a breaking change for users.
import random
import sixtyfour { Fixed, MathError, heading, length, one, rotate, rotate_degrees }
import u128 { U128 }
import ./samples

// 2^64 divided by the golden ratio. Its multiples spread evenly over the words.
const golden: u64 = 0x9e37_79b9_7f4a_7c15

fn mixed(hash: u64, bits: U128) -> u64 {
  half_mixed = (hash.rotate_left(29) ^ bits.high) *% golden
  (half_mixed.rotate_left(29) ^ bits.low) *% golden
}

fn checksum(operation: fn(Fixed, Fixed) -> Fixed fails MathError) -> u64 {
  var rng = random.new(64), hash: u64 = 0
  for _ in 0..20_000 {
    a = samples.any_number(edit rng)
    b = samples.any_number(edit rng)
    bits = operation(a, b).bits() catch _ { continue }
    hash = mixed(hash, bits)
  }

  hash
}

test "every machine gets the same bits" {
  expect checksum((a, b) => a.mul(b)) == 0x7f38_54a7_98e9_b478
  expect checksum((a, b) => a.div(b)) == 0xeae8_821c_9665_ce82
  expect checksum((a, _) => a.sqrt()) == 0xb187_9993_02b2_7659
  expect checksum((a, _) => a.log2()) == 0xc262_f8e4_8d91_6561
  expect checksum((a, _) => a.exp2()) == 0x6c6a_d349_5c48_09fd
}

// Gives `answer` about a thousand fractions from each of the 256 table steps.
fn sweep_checksum(answer: fn(u64) -> Fixed fails MathError) -> u64 {
  var fraction: u64 = 0, hash: u64 = 0
  for _ in 0..1 << 18 {
    fraction = fraction +% golden
    hash = mixed(hash, answer(fraction).bits())
  }

  hash
}

fn number(whole: u64, fraction: u64) -> Fixed {
  Fixed.from_bits(U128 { high: whole, low: fraction })
}

// Smaller results round away the bits that a slip in the polynomial would change.
test "exp2 keeps its bits where its results are longest" {
  expect sweep_checksum(fraction => number(62, fraction).exp2()) == 0xf443_cb87_064a_d0d4
}

test "log2 keeps its bits in every table step, for short and long inputs" {
  expect sweep_checksum(fraction => number(1, fraction).log2()) == 0x0195_ab58_b7eb_643d
  expect sweep_checksum(fraction => number((1 << 62) | (fraction >> 2), fraction).log2())
    == 0x6448_5f62_c7b6_3afe
}

test "answers that are close to rounding the other way stay as they are" {
  expect Fixed.from_units(1_159_331_028_583_299_999_505).exp2().units
    == 153_070_193_818_194_196_463_912_476_498_299_714_911
  expect Fixed.from_units(1_148_939_947_685_693_722_397).exp2().units
    == 103_590_504_135_623_570_203_446_942_756_568_457_618
  expect Fixed.from_units(32_908_271_346_532_465_240).log2().units == 15_404_581_701_176_408_520
}

// Returns numbers of every size and both signs. Those that are 128 apart have the same size.
fn spread(i: Size) -> Fixed {
  bits = U128 { high: u64(i) *% golden, low: u64(i) *% u64(i) *% golden }
  Fixed.from_units(bits.wrap_to_i128() >> (i % 128))
}

// These checksums were worked out with Python's fractions module.
test "every machine gets the same sums, and prints and reads the same decimals" {
  var sums: u64 = 0, printed: u64 = 0, parsed: u64 = 0
  for i in 0..5000 {
    (a, b) = (spread(i), spread(i + 128))
    sums = mixed(sums, a.add(b).bits() catch :overflow { u128.zero })
    sums = mixed(sums, a.sub(b).bits() catch :overflow { u128.zero })
    for byte in "{a}".bytes { printed = mixed(printed, U128 { low: byte }) }
    parsed = mixed(parsed, Fixed.parse("{a.floor()}.{a.bits().low}{b.bits().low}").bits())
  }

  expect sums == 0xde6e_5837_59aa_a37c
  expect printed == 0x380c_0363_9852_a6ed
  expect parsed == 0x4290_d63f_045f_3423
}

// The checksums from here on were worked out with Python's integers.
test "sines, cosines and headings keep their bits in every table step" {
  expect sweep_checksum(fraction => number(0, fraction).sin()) == 0x91e7_2e53_505f_513a
  expect sweep_checksum(fraction => number(0, fraction).cos()) == 0xcdb7_374d_9241_76ac
  expect sweep_checksum(fraction => heading(one, number(0, fraction))) == 0x32f1_1b87_d677_4fef
}

test "every machine gets the same headings, lengths and rotations" {
  var headings: u64 = 0, lengths: u64 = 0, rotations: u64 = 0
  for i in 1..5000 {
    (x, y, z) = (spread(i), spread(i + 128), spread(i + 1))
    if x.units != 0 or y.units != 0 { headings = mixed(headings, heading(x, y).bits()) }
    lengths = mixed(lengths, length(x, y).bits() catch :overflow { u128.zero })
    lengths = mixed(lengths, length(x, y, z).bits() catch :overflow { u128.zero })
    (new_x, new_y) = rotate(x, y, z) catch :overflow { continue }
    rotations = mixed(mixed(rotations, new_x.bits()), new_y.bits())
  }

  expect headings == 0xc49d_69fc_f4a2_2ced
  expect lengths == 0xa103_6036_b3d9_acfb
  expect rotations == 0xad33_f983_dc47_75b3
}

test "sines and cosines of degrees keep their bits in every table step" {
  expect sweep_checksum(word => number(word % 360, word).sin_degrees()) == 0x985b_7d62_e28e_6c48
  expect sweep_checksum(word => number(word % 360, word).cos_degrees()) == 0x9f03_e54b_f292_7837
}

test "every machine gets the same rotations by degrees" {
  var rotations: u64 = 0
  for i in 1..5000 {
    (x, y, degrees) = (spread(i), spread(i + 128), spread(i + 1))
    (new_x, new_y) = rotate_degrees(x, y, degrees) catch :overflow { continue }
    rotations = mixed(mixed(rotations, new_x.bits()), new_y.bits())
  }

  expect rotations == 0x17b6_e16a_523b_70db
}
