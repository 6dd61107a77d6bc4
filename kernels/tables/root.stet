// How the build works out the square root's table.
part of root

fn inverse_root_table() -> [u64; 193] {
  var entries = [u64(0); 193]
  for i in 0..193 {
    squared = Nat.from_u64(1).shl(132).div_rem(Nat.from_u64(u64(64 + i))) else panic("not zero")
    entries[i] = squared.quotient.sqrt().to_u64() else panic("an entry is at most 2^63")
  }

  entries
}
