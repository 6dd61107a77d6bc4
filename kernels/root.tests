import random
import ./helpers { nat }

// `floor` allows for an error of 2^24, so this would fail well before any answer was wrong.
test "the estimate is within its stated error" (seed: u64) {
  var rng = random.new(seed)
  for step in 64..256 {
    m = U128 { high: (u64(step) << 56) | (rng.next() >> 8), low: rng.next() }
    exact = nat(m).shl(124).sqrt().to_integer()
    expect nat(estimate(m)).to_integer().sub(exact).magnitude.bit_length() <= 22
  }
}
