// How the build works out the arctangent's table and terms.
part of arctangent

fn angle_table() -> [u64; 256] {
  tau = series.tau()
  var entries = [u64(0); 256]
  for i in 0..256 {
    entries[i] = series.rounded_word(series.divide(series.arctangent(u64(i), 256), tau), 67)
  }

  entries
}

fn term(k: Size) -> u64 {
  turns_per_radian = series.divide(series.one(), series.tau())
  series.rounded_word(series.divide_by(turns_per_radian, u64(k)).shr(8 * k), 74)
}
