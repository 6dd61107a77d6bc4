// Pins the bits of the answers. test/other-targets.sh runs this file on every kind of build.
//
// log2, exp2, a heading, and a sine or a cosine in turns or in degrees may each be either neighbor
// of the true value. So a change to them could pass every other test, and still split two peers
// that run different builds. Changing a value here is a breaking change for users.
//
// A checksum depends on its inputs, so none of the three ways of drawing them can replace another.
// Each says where its checksums came from. For a new one, use `spread_checksum`, or
// `sweep_checksum` if the call reads a table.
import random
import sixtyfour { Fixed, MathError, heading, length, one }
import u128 { U128 }
import ./measures { Measure }
import ./samples

// 2^64 divided by the golden ratio. Its multiples spread evenly over the words.
const golden: u64 = 0x9e37_79b9_7f4a_7c15

fn mixed(hash: u64, bits: U128) -> u64 {
  half_mixed = (hash.rotate_left(29) ^ bits.high) *% golden
  (half_mixed.rotate_left(29) ^ bits.low) *% golden
}

// Gives `answer` the other tests' random numbers, and skips its failures. These checksums only
// record what the package gave.
fn random_checksum(answer: fn(Fixed, Fixed) -> Fixed fails MathError) -> u64 {
  var rng = random.new(64), hash: u64 = 0
  for _ in 0..20_000 {
    a = samples.any_number(edit rng)
    b = samples.any_number(edit rng)
    bits = answer(a, b).bits() catch _ { continue }
    hash = mixed(hash, bits)
  }

  hash
}

// Gives `answer` 2^18 evenly spread words, which reach every step of a table hundreds of times.
// These checksums were worked out by separate versions in Python.
fn sweep_checksum(answer: fn(u64) -> Fixed fails MathError) -> u64 {
  var word: u64 = 0, hash: u64 = 0
  for _ in 0..1 << 18 {
    word = word +% golden
    hash = mixed(hash, answer(word).bits())
  }

  hash
}

// Gives `answers` three numbers of any size and sign, of which the first two have the same size.
// These checksums were worked out with Python's integers and fractions.
fn spread_checksum<E>(first: Size, answers: fn(Fixed, Fixed, Fixed) -> List<U128> fails E) -> u64 {
  var hash: u64 = 0
  for i in first..5000 {
    for bits in answers(spread(i), spread(i + 128), spread(i + 1)) { hash = mixed(hash, bits) }
  }

  hash
}

fn spread(i: Size) -> Fixed {
  bits = U128 { high: u64(i) *% golden, low: u64(i) *% u64(i) *% golden }
  Fixed.from_units(bits.wrap_to_i128() >> (i % 128))
}

fn number(whole: u64, fraction: u64) -> Fixed {
  Fixed.from_bits(U128 { high: whole, low: fraction })
}

fn bits_or_zero(answer: fn() -> Fixed fails MathError) -> U128 {
  answer().bits() catch :overflow { u128.zero }
}

test "sums, products, quotients and roots keep their bits" {
  sums =
    spread_checksum(0, (a, b, _) => [bits_or_zero(() => a.add(b)), bits_or_zero(() => a.sub(b))])
  expect sums == 0xde6e_5837_59aa_a37c
  expect random_checksum((a, b) => a.mul(b)) == 0x7f38_54a7_98e9_b478
  expect random_checksum((a, b) => a.div(b)) == 0xeae8_821c_9665_ce82
  expect random_checksum((a, _) => a.sqrt()) == 0xb187_9993_02b2_7659
}

test "log2 keeps its bits, for short and long inputs" {
  expect random_checksum((a, _) => a.log2()) == 0xc262_f8e4_8d91_6561
  expect sweep_checksum(word => number(1, word).log2()) == 0x0195_ab58_b7eb_643d
  expect sweep_checksum(word => number((1 << 62) | (word >> 2), word).log2())
    == 0x6448_5f62_c7b6_3afe
}

test "exp2 keeps its bits" {
  expect random_checksum((a, _) => a.exp2()) == 0x6c6a_d349_5c48_09fd

  // Smaller results round away the bits that a slip in the polynomial would change.
  expect sweep_checksum(word => number(62, word).exp2()) == 0xf443_cb87_064a_d0d4
}

// These came from the same versions in Python as the sweeps did.
test "logarithms and powers that are close to rounding the other way keep their bits" {
  expect Fixed.from_units(32_908_271_346_532_465_240).log2().units == 15_404_581_701_176_408_520
  expect Fixed.from_units(1_159_331_028_583_299_999_505).exp2().units
    == 153_070_193_818_194_196_463_912_476_498_299_714_911
  expect Fixed.from_units(1_148_939_947_685_693_722_397).exp2().units
    == 103_590_504_135_623_570_203_446_942_756_568_457_618
}

test "sines and cosines keep their bits, in turns and in degrees" {
  expect sweep_checksum(word => number(0, word).sin()) == 0x91e7_2e53_505f_513a
  expect sweep_checksum(word => number(0, word).cos()) == 0xcdb7_374d_9241_76ac
  expect sweep_checksum(word => number(word % 360, word).sin_degrees()) == 0x985b_7d62_e28e_6c48
  expect sweep_checksum(word => number(word % 360, word).cos_degrees()) == 0x9f03_e54b_f292_7837
}

test "headings keep their bits" {
  expect sweep_checksum(word => heading(one, number(0, word))) == 0x32f1_1b87_d677_4fef

  headings = spread_checksum(1, (x, y, _) => {
    if x.units == 0 and y.units == 0 { [] } else { [heading(x, y).bits()] }
  })

  expect headings == 0xc49d_69fc_f4a2_2ced
}

test "lengths keep their bits" {
  lengths = spread_checksum(1, (x, y, z) => {
    [bits_or_zero(() => length(x, y)), bits_or_zero(() => length(x, y, z))]
  })

  expect lengths == 0xa103_6036_b3d9_acfb
}

fn rotation_checksum(measure: Measure) -> u64 {
  spread_checksum(1, (x, y, angle) => {
    (new_x, new_y) = measure.rotate(x, y, angle) catch :overflow { return [] }
    [new_x.bits(), new_y.bits()]
  })
}

test "rotations keep their bits, in turns and in degrees" {
  expect rotation_checksum(:turns) == 0xad33_f983_dc47_75b3
  expect rotation_checksum(:degrees) == 0x17b6_e16a_523b_70db
}

test "printed and parsed decimals keep their bits" {
  printed = spread_checksum(0, (a, _, _) => "{a}".bytes.map(byte => U128 { low: byte }))
  expect printed == 0x380c_0363_9852_a6ed

  parsed = spread_checksum(0, (a, b, _) => {
    [Fixed.parse("{a.floor()}.{a.bits().low}{b.bits().low}").bits()]
  })

  expect parsed == 0x4290_d63f_045f_3423
}
