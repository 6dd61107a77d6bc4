// log2 and exp2 may each return either neighbor of the true value, so a change to them could pass
// every other test and still split two peers that run different builds. These checksums pin the
// bits. Changing one is a breaking change for users.
import random
import sixtyfour { Fixed, MathError }
import ./samples

fn checksum(operation: fn(Fixed, Fixed) -> Fixed fails MathError) -> u64 {
  var rng = random.new(64), hash: u64 = 0
  for _ in 0..20_000 {
    a = samples.any_number(edit rng)
    b = samples.any_number(edit rng)
    bits = operation(a, b).bits() catch _ { continue }
    for word in [bits.high, bits.low] {
      hash = (hash.rotate_left(29) ^ word) *% 0x9e37_79b9_7f4a_7c15
    }
  }

  hash
}

test "every machine gets the same bits" {
  expect checksum((a, b) => a.mul(b)) == 0x7f38_54a7_98e9_b478
  expect checksum((a, b) => a.div(b)) == 0xeae8_821c_9665_ce82
  expect checksum((a, _) => a.sqrt()) == 0xb187_9993_02b2_7659
  expect checksum((a, _) => a.log2()) == 0xc262_f8e4_8d91_6561
  expect checksum((a, _) => a.exp2()) == 0x6c6a_d349_5c48_09fd
}
