// How the build works out log2's table and coefficients.
part of logarithm

fn step_table() -> [Step; 256] {
  ln_two = series.ln_two()
  half_unit = U128 { low: 1 << 6 }
  var entries = [Step { reciprocal: 0, logarithm: u128.zero }; 256]
  for i in 0..256 {
    // Rounding c up keeps m * c from falling below 1.
    reciprocal = u64(((i128(1) << 71) + 255 + i) / (256 + i))
    logarithm = series.divide(series.ln_ratio(1 << 63, reciprocal), ln_two)
    entries[i] = Step {
      reciprocal,
      logarithm: series.rounded(logarithm, 71).wrapping_add(half_unit),
    }
  }

  entries
}

fn coefficient_table() -> [u64; 8] {
  log2_of_e = series.divide(series.one(), series.ln_two())
  var entries = [u64(0); 8]
  for k in 1..=8 {
    entries[k - 1] = series.rounded_word(series.divide_by(log2_of_e, u64(k)).shr(8 * k), 71)
  }

  entries
}
