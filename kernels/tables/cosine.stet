// How the build works out the cosine's table and terms.
part of cosine

fn cosine_table() -> [U128; 257] {
  step = series.tau().shr(10)
  var entries = [u128.zero; 257]
  for i in 0..256 {
    entries[i] = series.rounded(series.cosine(step.mul(Nat.from_u64(u64(i)))), 127)
  }

  entries
}

fn series_terms(first: Size, places: Size) -> Cubic {
  require first <= 2, places < series.precision

  terms = series.exponential_terms(series.tau().shr(9))
  Cubic {
    a: series.rounded_word(terms[first], places),
    b: series.rounded_word(terms[first + 2], places),
    c: series.rounded_word(terms[first + 4], places),
    d: series.rounded_word(terms[first + 6], places),
  }
}
