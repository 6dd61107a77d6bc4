// The public proofs about the constants, comparisons, logarithms and powers.
part of sixtyfour

pub proof fn constants_have_their_values() {
  claim zero.units == 0 and unit.units == 1 and one == Fixed.from_int(1)
  claim min_value.units == -(1 << 127) and max_value.units == (1 << 127) - 1
}

// The claim that exp2 never decreases is stated with `<=`, so it means nothing without this.
pub proof fn numbers_compare_by_value(a: Fixed, b: Fixed) {
  claim (a == b) == (a.units == b.units)
  claim (a < b) == (a.units < b.units)
  claim (a <= b) == (a.units <= b.units)
}

pub proof fn log2_of_a_power_of_two_is_exact(x: Fixed, n: Int) {
  require -64 <= n < 63, x.units == 1 << (n + 64)
  claim x.log2() == Fixed.from_int(n)

  logarithm.recipe_is_exact(x.bits(), n + 64)
}

pub proof fn exp2_never_decreases(a: Fixed, b: Fixed) {
  require a <= b
  claim if b.exp2() returns greater { a.exp2() <= greater }

  if b.floor() < 63 { exponential.recipe_never_decreases(a.units, b.units) }
}

pub proof fn exp2_of_a_whole_number_is_exact(n: Int) {
  require -64 <= n < 63
  claim Fixed.from_int(n).exp2().units == 1 << (n + 64)

  exponential.recipe_is_exact(n << 64, n)
}
