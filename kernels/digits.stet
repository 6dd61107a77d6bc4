// Converts the fraction of a 64.64 number to decimal digits, and back.

part proofs/digits

import ./definitions/rounding { is_nearest }

pub spec fn are_digits(text: [u8]) -> Bool {
  every byte in text { '0' <= byte <= '9' }
}

// Whether 0.digits is less than half a unit from `fraction`, so that it reads back as that.
pub spec fn is_spelling(digits: [u8], fraction: Int) -> Bool {
  gap = value_of_digits(digits, 10) * (1 << 64) - fraction * pow10(digits.size)
  are_digits(digits) and -pow10(digits.size) < 2 * gap < pow10(digits.size)
}

// Whether every decimal with this many places is over half a unit from `fraction`. `rest` is the
// gap to the one below, and `margin` is half a unit. Both count 2^-65 of the last place.
pub spec fn is_too_few(places: Int, fraction: u64) -> Bool {
  margin = pow10(places)
  rest = 2 * fraction * margin % (1 << 65)
  margin < rest < (1 << 65) - margin
}

// Appends the fewest digits that `read_fraction` takes back to `fraction`, which is at most 20.
pub fn write_fraction(edit out: Text, fraction: u64) {
  proved require fraction != 0
  proved require out.size <= 64  // This only shows that the text has room to grow.
  claim never panics
  claim (old out).size < out.size <= (old out).size + 20
  claim out.bytes[..(old out).size] == (old out).bytes
  claim is_spelling(out.bytes[(old out).size..], fraction)
  claim every places in 0..out.size - (old out).size { is_too_few(places, fraction) }

  // This is Steele and White's method. `rest` is what the digits so far leave out, and `margin` is
  // half a unit. Both count 2^-65 of the last digit's place.
  place = i128(1) << 65
  var rest = i128(fraction) * 2, margin: i128 = 1
  spec var done: [u8] = []
  for count in 0..20 {
    invariant out.bytes == (old out).bytes + done and done.size == count
    invariant is_unfinished(done, fraction, rest, margin)
    invariant every places in 0..count { is_too_few(places, fraction) }

    proof unfinished_is_too_few(done, fraction, rest, margin)
    proof next_digit_fits(done, fraction, rest, margin)
    digit = Int((rest * 10) >> 65)
    (rest, margin) = ((rest * 10) & (place - 1), margin * 10)
    if rest < margin or place - rest < margin {
      // A 9 never goes up here, or the digit before it would have been the last.
      out.add_int(digit + Int(2 * rest > place))
      prove out.bytes[(old out).size..] == done + [u8('0' + digit + Int(2 * rest > place))]
      return
    }

    out.add_int(digit)
    spec done = done + [u8('0' + digit)]
  }
}

// Returns the count of 2^-64 that's nearest to 0.digits, with ties to even. It may be 2^64.
pub fn read_fraction(digits: [u8]) -> i128 {
  require digits.all(digit => digit.is_digit())
  claim never panics
  claim 0 <= result <= 1 << 64
  claim is_nearest(result, value_of_digits(digits, 10) * (1 << 64), pow10(digits.size))

  // Going from the last digit to the first, each one is put in front and the whole is divided by
  // 10. Rounding down each time gives the same as rounding down once, however many there are.
  var halves: i128 = 0, is_exact = true
  for at, digit in reverse digits {
    // `halves` is the digits that are done, rounded down.
    invariant is_read(digits[at..], halves, is_exact)

    proof digit_goes_in_front(digits[at..], halves, is_exact)
    tenfold = (i128(digit - '0') << 65) + halves
    halves = tenfold / 10
    if halves * 10 != tenfold { is_exact = false }
  }

  proof halves_round(digits, halves, is_exact)
  is_tie_above_even = is_exact and halves % 4 == 1
  if is_tie_above_even { halves / 2 } else { (halves + 1) / 2 }
}
