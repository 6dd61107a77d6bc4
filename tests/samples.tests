// Inputs for the tests. Evenly spread bits would nearly always overflow, and would never make a tie
// or a long carry, so these favor short numbers and long runs of equal bits.
import random { Rng }
import sixtyfour { Fixed }
import u128 { U128 }

pub const eighth: Fixed = Fixed.from_units(1 << 61)
pub const quarter: Fixed = Fixed.from_units(1 << 62)
pub const half: Fixed = Fixed.from_units(1 << 63)

// Returns every number whose two words are both at an edge.
pub fn edges() -> List<Fixed> {
  words: List<u64> = [
    0,
    1,
    2,
    3,
    1 << 32,
    (1 << 63) - 1,
    1 << 63,
    (1 << 63) + 1,
    u64.max_value() - 1,
    u64.max_value(),
  ]

  words.flat_map(high => words.map(low => Fixed.from_bits(U128 { high, low })))
}

pub fn any_word(edit rng: Rng) -> u64 {
  match rng.below(6) {
    0 => u64.max_value() <<% rng.below(64)
    1 => u64.max_value() >> rng.below(64)
    2 => rng.next() <<% rng.below(64)
    3 => u64(rng.below(3))
    else => rng.next()
  }
}

// Returns a number of any size and either sign.
pub fn any_number(edit rng: Rng) -> Fixed {
  high = any_word(edit rng)
  low = any_word(edit rng)
  Fixed.from_units(U128 { high, low }.wrap_to_i128() >> rng.below(128))
}

// Returns a number of any size that's above zero.
pub fn any_positive(edit rng: Rng) -> Fixed {
  loop {
    x = any_number(edit rng)
    if x.units > 0 { return x }
  }
}

// Returns a vector that isn't zero. Half of these have parts of about the same size, since the
// others nearly always lie along an axis.
pub fn any_vector(edit rng: Rng) -> (Fixed, Fixed) {
  loop {
    var x = any_number(edit rng), y = any_number(edit rng)
    if rng.below(2) == 0 {
      shift = rng.below(128)
      x = any_shortened(edit rng, shift)
      y = any_shortened(edit rng, shift)
    }

    if x.units != 0 or y.units != 0 { return (x, y) }
  }
}

fn any_shortened(edit rng: Rng, shift: Int) -> Fixed {
  require 0 <= shift < 128

  high = any_word(edit rng)
  low = any_word(edit rng)
  Fixed.from_units(U128 { high, low }.wrap_to_i128() >> shift)
}
