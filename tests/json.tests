import json
import random
import sixtyfour { Fixed, one, unit }
import ./samples

test "JSON carries every bit" {
  edges = samples.edges()
  expect json.encode([one.neg(), unit]) == `["-1","0.00000000000000000005"]`
  expect json.decode<List<Fixed>>(json.encode(edges)) == edges
}

test "JSON writes a string, and reads a bare number from its own digits" {
  expect json.encode(Fixed.parse("1.125")) == `"1.125"`
  expect json.decode<Fixed>("9007199254740993.00000000000000000005")
    == Fixed.from_int(9_007_199_254_740_993).add(unit)
  expect json.decode<Fixed>(each("1e3", `"1,5"`, "9223372036854775808")) fails _
}

test "JSON reads a bare number just as it reads that string" (seed: u64) {
  var rng = random.new(seed)
  var number = "{each("", "-")}{samples.any_word(edit rng)}."
  for _ in 0..=rng.below(80) { number.add_int(rng.below(10)) }
  expect json.try_decode<Fixed>(number) == json.try_decode<Fixed>("\"{number}\"")
}

test "JSON that isn't a decimal, or doesn't fit, is refused" {
  text =
    each(`""`, `"abc"`, `"1e3"`, `"9223372036854775808"`, `"-9223372036854775809"`, `1.5e0`, `null`)
  expect json.decode<Fixed>(text) fails _
}

test "JSON says why it refuses a string" {
  reason = "{json.decode<Fixed>(`"abc"`)}" catch e { "{e.reason}" }
  expect reason == "must be a decimal that fits in a 64.64 number"
}
