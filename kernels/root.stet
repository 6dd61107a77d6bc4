// The square root of an unsigned 64.64 number, by multiplication alone.
import big { Nat }
import u128 { U128 }

// 1 / sqrt(a) in units of 2^-62, for a from 1/4 to 1 in steps of 1/256. The build works it out.
const inverse_roots: [u64; 193] = inverse_root_table()

fn inverse_root_table() -> [u64; 193] {
  var entries = [u64(0); 193]
  for i in 0..193 {
    square = Nat.from_u64(1).shl(132).div_rem(Nat.from_u64(u64(64 + i))) else panic("not zero")
    entries[i] = square.quotient.sqrt().to_u64() else panic("an entry is at most 2^63")
  }

  entries
}

// Returns the square root of x * 2^64, rounded down.
pub inline fn floor(x: U128) -> U128 {
  if x == u128.zero { return x }

  // Scaling x by 4^k scales its root by 2^k.
  k = x.leading_zeros() / 2
  scaled = x.shl(2 * k)

  // The estimate is nudged up by more than its error, so rounding it down gives the answer or one
  // more than that. Its square is then within 2^98 of x * 2^64, so the low 128 bits of their
  // difference are enough to tell which is larger.
  candidate = estimate(scaled).wrapping_add(U128 { low: 1 << 24 }).shr(30 + k)
  excess = U128 { high: x.low }.wrapping_sub(candidate.wrapping_mul(candidate))
  candidate.wrapping_sub(U128 { low: excess.high >> 63 })
}

// Returns sqrt(m) * 2^62 to within 2^22, for an m of at least 2^126.
inline fn estimate(m: U128) -> U128 {
  // Take a to be m / 2^128. A line between two entries gives 1 / sqrt(a) to 15 bits.
  at = Int(m.high >> 56) - 64
  drop = inverse_roots[at] - inverse_roots[at + 1]
  var inverse = inverse_roots[at] - drop.mul_high(m.high <<% 8)
  var root = m.high.mul_high(inverse)

  // Goldschmidt's iteration takes both to 30 bits, and then to 55, where truncation limits them.
  // They stay in units of 2^-62.
  for _ in 0..2 {
    factor = ((3 << 60) - root.mul_high(inverse)) << 2
    root = root.mul_high(factor) << 1
    inverse = inverse.mul_high(factor) << 1
  }

  // One step of Newton's method adds (a - root^2) / (2 sqrt(a)). The residual is below 2^71, and
  // cutting both factors down to Ints makes their product one instruction.
  residual = m.shr(4).wrapping_sub(u128.mul_wide(root, root)).wrap_to_i128()
  correction = (i128(Int(residual >> 16)) * Int(inverse >> 1)) >> 44
  U128 { high: root }.wrapping_add(u128.wrap(correction))
}
