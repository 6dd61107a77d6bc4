// How the build works out exp2's table and coefficients.
part of exponential

// Returns the terms of the series for 2^(1 / 256), from the constant 1 to the last that isn't 0.
fn step_terms() -> List<Nat> { series.exponential_terms(series.ln_two().shr(8)) }

fn power_table() -> [U128; 256] {
  var step = Nat.zero()
  for term in step_terms() { step = step.add(term) }

  var entries = [u128.zero; 256], power = series.one()
  for i in 0..256 {
    entries[i] = series.rounded(power, 127)
    power = series.multiply(power, step)
  }

  entries
}

fn coefficient_table() -> Coefficients {
  terms = step_terms()
  var wide = [u128.zero; 7], narrow = [u64(0); 5]
  for k in 0..7 { wide[k] = series.rounded(terms[1 + k], 136) }
  for k in 0..5 { narrow[k] = series.rounded_word(terms[8 + k], 136) }
  Coefficients { wide, narrow }
}
