// Why the decimal conversions are right.
part of digits

proof fn first_digit_leads(digits: [u8]) {
  require digits.size > 0
  decreases digits.size
  claim value_of_digits(digits, 10)
    == digit_of(digits[0]) * pow10(digits.size - 1) + value_of_digits(digits[1..], 10)

  if digits.size > 1 {
    front = digits[..digits.size - 1]
    first_digit_leads(front)
  }
}

// Whether 0.digits rounds down to this many halves of a unit, and whether that loses nothing.
spec fn is_read(digits: [u8], halves: Int, is_exact: Bool) -> Bool {
  lost = value_of_digits(digits, 10) * (1 << 65) - halves * pow10(digits.size)
  0 <= halves < 1 << 65 and 0 <= lost < pow10(digits.size) and is_exact == (lost == 0)
}

proof fn digit_goes_in_front(digits: [u8], halves: i128, is_exact: Bool) {
  require digits.size > 0, '0' <= digits[0] <= '9', is_read(digits[1..], halves, is_exact)

  spec tenfold = (digits[0] - '0') * (1 << 65) + halves
  claim is_read(digits, tenfold / 10, is_exact and tenfold % 10 == 0)

  first_digit_leads(digits)
  prove pow10(digits.size) == 10 * pow10(digits.size - 1)
  prove digit_of(digits[0]) == digits[0] - '0'
}

proof fn halves_round(digits: [u8], halves: i128, is_exact: Bool) {
  spec units = if is_exact and halves % 4 == 1 { halves / 2 } else { (halves + 1) / 2 }

  require is_read(digits, halves, is_exact)

  claim is_nearest(units, value_of_digits(digits, 10) * (1 << 64), pow10(digits.size))

  cases halves % 4
}

// Whether these are the first digits of `fraction`, and neither they nor the next decimal up is
// near enough to stop at.
spec fn is_unfinished(digits: [u8], fraction: Int, rest: Int, margin: Int) -> Bool {
  are_digits(digits)
    and margin == pow10(digits.size)
    and value_of_digits(digits, 10) * (1 << 65) + rest == 2 * fraction * margin
    and margin <= rest <= (1 << 65) - margin
}

// An odd count of 2^-bits takes `bits` decimal places to write exactly.
proof fn odd_count_is_long(odd: Int, bits: Int, decimal: Int, places: Int) {
  require odd % 2 != 0, 0 <= places < bits
  decreases places
  claim odd * pow10(places) != decimal * Int(2).power(bits)

  if places > 0 { odd_count_is_long(5 * odd, bits - 1, decimal, places - 1) }
}

// No decimal this short is exactly half a unit from a number, so no tie can make it read back.
proof fn unfinished_is_too_few(digits: [u8], fraction: u64, rest: i128, margin: i128) {
  require digits.size < 20, is_unfinished(digits, fraction, rest, margin)
  claim is_too_few(digits.size, fraction)

  below = value_of_digits(digits, 10)
  odd_count_is_long(2 * fraction - 1, 65, below, digits.size)
  odd_count_is_long(2 * fraction + 1, 65, below + 1, digits.size)
}

pub proof fn near_decimal_has_enough_places(decimal: Int, places: Int, fraction: u64) {
  require -pow10(places) <= 2 * (decimal * (1 << 64) - fraction * pow10(places)) <= pow10(places)
  claim not is_too_few(places, fraction)
}

proof fn next_digit_fits(digits: [u8], fraction: u64, rest: i128, margin: i128) {
  spec digit = rest * 10 / (1 << 65)
  spec next_rest = rest * 10 % (1 << 65)
  spec is_last = next_rest < margin * 10 or (1 << 65) - next_rest < margin * 10
  spec printed = digit + Int(is_last and 2 * next_rest > 1 << 65)

  require is_unfinished(digits, fraction, rest, margin)

  claim 0 <= printed <= 9 and signed_decimal(printed) == [u8('0' + printed)]
  claim if is_last {
    is_spelling(digits + [u8('0' + printed)], fraction)
  } else {
    is_unfinished(digits + [u8('0' + printed)], fraction, next_rest, margin * 10)
  }
}
