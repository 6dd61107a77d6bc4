import big { Nat }
import ./helpers { nat }

// A remainder that's slightly wrong almost never changes a rounded quotient, so it's tested here.
test "a step gives the exact quotient and remainder for edge words" {
  words: List<u64> = [
    0,
    1,
    (1 << 63) - 1,
    1 << 63,
    (1 << 63) + 1,
    u64.max_value() - 1,
    u64.max_value(),
  ]
  pairs = words.flat_map(high => words.map(low => U128 { high, low }))
  for d in pairs.filter(pair => pair.high >= 1 << 63) {
    for top in pairs.filter(pair => pair < d) {
      for next in words {
        (quotient, remainder) = divide_step(top, next, d)
        dividend = nat(top).shl(64).add(Nat.from_u64(next))
        expect nat(d).mul(Nat.from_u64(quotient)).add(nat(remainder)) == dividend
        expect remainder < d
      }
    }
  }
}
