// What the kernels' tests share.
import big { Nat }
import codec
import sha256
import u128 { U128 }

pub fn nat(n: U128) -> Nat { Nat.from_bytes(n.be_bytes()) }

// The tests pin each table whole, by its digest if it's long. A change to an entry's last bit shows
// in too few answers for samples to find, but it would still split two peers. The pinned tables
// were worked out with Python's decimal module.
pub fn digest<T: Shown>(entries: [T]) -> Text {
  codec.hex(sha256.sha256(entries.map(entry => "{entry}").join(" ")))
}
