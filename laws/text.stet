// The public proofs about printed numbers.
part of sixtyfour

pub proof fn text_reads_back(x: Fixed) {
  claim Fixed.parse(x.text()) == x

  decimal = written(x.text().bytes)
  fits_after_rounding(x.units, decimal.numerator(), decimal.denominator())
}

// No text that reads as this number has fewer digits after its point than the printed one.
pub proof fn text_is_shortest(x: Fixed, other: Str) {
  spec printed = written(x.text().bytes)
  spec rival = written(other.bytes)

  // No text that a program can hold is longer. Importers can only assume a limit that's written.
  require other.size <= 1 << 48

  claim if Fixed.parse(other) returns y and y == x { printed.fraction.size <= rival.fraction.size }

  if is_text_of(other.bytes, x.units) { text_has_enough_places(rival, x) }
}
