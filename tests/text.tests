import big { Integer }
import random
import sixtyfour { Fixed, MathError, max_value, min_value, one, unit, zero }
import ./model
import ./samples

test "a short decimal prints as it was written" {
  text = each("0", "1", "-1", "0.1", "-0.05", "9.81", "0.999", "1234567.000001")
  expect "{Fixed.parse(text)}" == text
}

test "the extremes print in full" {
  expect "{unit}" == "0.00000000000000000005"
  expect "{min_value}" == "-9223372036854775808"
  expect "{max_value}" == "9223372036854775807.99999999999999999995"
}

test "a number prints as the closest of its shortest decimals" {
  three_units = Fixed.from_units(3)
  expect "{three_units}" == "0.00000000000000000016"
  for last in 14..=18 {
    expect Fixed.parse("0.000000000000000000{last}") == three_units
  }
}

test "the rounding of 0.1 shows in ten times it" {
  expect "{Fixed.from_int(10).mul(Fixed.parse("0.1"))}" == "1.0000000000000000002"
}

fn message_of(call: fn() -> Fixed fails MathError) -> Text {
  _ = call() catch e { return "{e}" }
  "it didn't fail"
}

test "a failure prints as a message" {
  expect message_of(() => one.div(zero)) == "division by zero"
  expect message_of(() => one.neg().sqrt()) == "the function isn't defined for that number"
}

test "a plus sign, padding and a bare point are accepted" {
  expect Fixed.parse(each("+1", "1.", "1.000", "0000000000000000000000001")) == one
  expect Fixed.parse(each("-0", ".0", "-.0")) == zero
}

test "anything but a plain decimal is malformed" {
  text = each("", "-", ".", "-.", "+-1", "-+1", "1.2.3", "1e3", " 1", "1 ", "1,5", "1.-5", "٣")
  expect Fixed.parse(text) fails :malformed
}

test "a decimal that rounds out of range is too large" {
  text = each(
    "9223372036854775808",
    "9223372036854775807.99999999999999999998",
    "-9223372036854775808.00000000000000000003",
    "18446744073709551615.99999999999999999999",
    "18446744073709551616",
  )

  expect Fixed.parse(text) fails :too_large
}

test "a tied decimal goes to the even neighbor, unless a far digit breaks the tie" {
  half_unit = "0.00000000000000000002710505431213761085018632002174854278564453125"
  three_halves = "0.00000000000000000008131516293641283255055896006524562835693359375"
  expect Fixed.parse(half_unit) == zero
  expect Fixed.parse(three_halves) == Fixed.from_units(2)
  expect Fixed.parse("-{three_halves}") == Fixed.from_units(-2)
  expect Fixed.parse("{half_unit}{"0".repeat(100_000)}1") == unit
}

test "random decimals agree with the model" (seed: u64) {
  var rng = random.new(seed)
  for _ in 0..50 {
    sign = if rng.below(2) == 0 { "-" } else { "" }
    whole = "{sign}{samples.any_word(edit rng)}"
    var fraction = ""
    for _ in 0..rng.below(80) { fraction.add_int(rng.below(10)) }
    scaled = Integer.parse_decimal(whole + fraction) else panic("it's all digits")
    parsed = Fixed.parse("{whole}.{fraction}") catch :too_large {
      expect model.decimal(scaled, fraction.size) == :failure(:overflow)
      continue
    }

    expect model.decimal(scaled, fraction.size) == :number(parsed)
  }
}

test "a number's text reads back, and no shorter decimal does" (seed: u64) {
  var rng = random.new(seed)
  for _ in 0..50 {
    x = samples.any_number(edit rng)
    text = "{x}"
    expect Fixed.parse(text) == x

    (whole, after_point) = text.cut('.')
    fraction = after_point else continue
    shorter = fraction[..fraction.size - 1]
    scaled = Integer.parse_decimal("{whole}{shorter}") else panic("it's all digits")
    for step in [-1, 0, 1] {
      expect model.decimal(scaled.add_int(step), shorter.size) != :number(x)
    }
  }
}

test "any text is read or refused, without a panic" (text: Text) {
  x = Fixed.parse(text) catch _ { return }
  expect Fixed.parse("{x}") == x
}
