// Why a length is right.
part of hypotenuse

// A shift by one less than the fewest leading zeros leaves every part below 2^127, and brings the
// longest to at least 2^126.
proof fn part_fits(x: U128, zeros: Int) {
  spec scaled = x.value() * u128.pow2(zeros - 1)

  require 0 <= zeros <= x.leading_zeros()

  claim if zeros == 128 { x.value() == 0 }
  claim if x.leading_zeros() == 0 { square(x.value()) >= 1 << 254 }
  claim if 0 < zeros < 128 { scaled < 1 << 127 }
  claim if 0 < zeros < 128 and zeros == x.leading_zeros() { scaled >= 1 << 126 }

  if x == u128.zero { return }

  leading_zeros_fit(x)
  if x.leading_zeros() == 0 { square_grows(1 << 127, x.value()) }
  if zeros > 0 {
    pow2_is_power(zeros)
    power_grows_with_exponent(2, zeros, x.leading_zeros())
    mul_monotonic(2 * u128.pow2(zeros - 1), u128.pow2(x.leading_zeros()), x.value())
  }
}

proof fn root_scales_back(n: Int, scale: Int, scaled_root: Int, answer: Int) {
  require scale > 0, answer >= 0, is_root(scaled_root, n * square(scale))
  require answer * scale <= scaled_root < answer * scale + scale
  claim is_root(answer, n)
  claim (answer < 1 << 127) == (n < 1 << 254)

  square_grows(answer * scale, scaled_root)
}

// Whether one step of Newton's method is enough from `below`.
spec fn is_good_start(below: Int, n: Int) -> Bool {
  1 << 126 <= below <= 7 << 125 and 0 <= n - square(below) < 1 << 162
}

proof fn first_bits_are_near(n: Int, high: Int, first_bits: Int) {
  require 1 << 252 <= n < 3 << 254, high == n / (1 << 128), is_root(first_bits, high << 64)
  claim is_good_start(first_bits << 32, n)
}

proof fn step_is_near(n: Int, below: Int, high: Int, cut: Int, step: Int) {
  require is_good_start(below, n), high == below / (1 << 64)
  require cut == (n - square(below)) / (1 << 65), step >= 0, step * high <= cut < step * high + high
  claim step <= 1 << 35
  claim square(below + step - 1) <= n < square(below + step + 1)

  mul_monotonic(high << 64, below, step + 1)
  mul_monotonic(below, (high + 1) << 64, step)
}
