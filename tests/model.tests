// Slow and obvious versions of the arithmetic, on integers of any size. They're written from
// SPEC.md and NOTES.md, and call none of the package's arithmetic.
import big { Integer, Nat }
import sixtyfour { Fixed, MathError }

pub type Outcome = number(Fixed) | failure(MathError)

// Turns a call of the package into a value that can be compared with the model's.
pub fn outcome(call: fn() -> Fixed fails MathError) -> Outcome {
  :number(call() catch e { return :failure(e) })
}

pub fn mul(a: Fixed, b: Fixed) -> Outcome {
  nearest(units(a).mul(units(b)), Integer.from_int(1).shl(64))
}

pub fn div(a: Fixed, b: Fixed) -> Outcome {
  if b.units == 0 { :failure(:division_by_zero) } else { nearest(units(a).shl(64), units(b)) }
}

pub fn sqrt(x: Fixed) -> Outcome {
  if x.units < 0 { return :failure(:out_of_domain) }
  root = units(x).magnitude.shl(64).sqrt().to_integer()
  :number(Fixed.from_units(root.to_i128() else panic("a root is below 2^96")))
}

pub fn length(parts: [Fixed]) -> Outcome {
  var sum = Integer.from_int(0)
  for part in parts { sum = sum.add(units(part).pow(2)) }
  :number(
    Fixed.from_units(sum.magnitude.sqrt().to_integer().to_i128() else return :failure(:overflow))
  )
}

// Returns the two parts of (x, y), rotated by the angle that has this cosine and this sine.
pub fn rotate(x: Fixed, y: Fixed, cosine: Fixed, sine: Fixed) -> (Outcome, Outcome) {
  (c, s, scale) = (units(cosine), units(sine), Integer.from_int(1).shl(64))
  new_x = units(x).mul(c).sub(units(y).mul(s))
  new_y = units(x).mul(s).add(units(y).mul(c))
  (nearest(new_x, scale), nearest(new_y, scale))
}

// Returns the number nearest to n / 10^decimals.
pub fn decimal(n: Integer, decimals: Size) -> Outcome {
  nearest(n.shl(64), Integer.from_int(10).pow(decimals))
}

// The models of log2, exp2 and angles give this many bits below the last place of a Fixed.
const extra_bits = 32

// They work to this many places, so that what they lose on the way doesn't reach those bits.
const places = 256

// Returns how far `answer` is from the true log2 of x, in thousandths of a unit, rounded up.
pub fn log2_error(x: Fixed, answer: Fixed) -> Int {
  require x.units > 0

  // Squaring doubles a logarithm, so each square of a number in [1, 2) shows one more bit of it.
  exponent = units(x).magnitude.bit_length() - 1
  var m = units(x).magnitude.shl(places - exponent), logarithm = Integer.from_int(exponent - 64)
  for _ in 0..64 + extra_bits {
    m = m.mul(m).shr(places)
    bit = Int(m.has_bit(places + 1))
    m = m.shr(bit)
    logarithm = logarithm.shl(1).add_int(bit)
  }

  thousandths_apart(answer, logarithm)
}

// Entry k is 2 to the power 2^-(k + 1). Each is the square root of the one before.
const roots_of_two: List<Nat> = repeated_roots()

fn repeated_roots() -> List<Nat> {
  var roots = List<Nat>(), root = Nat.from_u64(2).shl(places)
  for _ in 0..64 {
    root = root.shl(places).sqrt()
    roots.push(root)
  }

  roots
}

// Returns how far `answer` is from the true exp2 of x, in thousandths of a unit, rounded up.
pub fn exp2_error(x: Fixed, answer: Fixed) -> Int {
  require x.units >> 64 < 63

  // Each bit of the fraction that's set multiplies the power by one root of two.
  var power = Nat.from_u64(1).shl(places)
  for k, root in roots_of_two {
    if ((x.units >> (63 - k)) & 1) == 1 { power = power.mul(root).shr(places) }
  }

  // Any shift past the top bit leaves 0, so a longer one needn't be made.
  shift = min(places - 64 - extra_bits - (x.units >> 64), places + 1)
  thousandths_apart(answer, power.shr(Int(shift)).to_integer())
}

// A vector whose parts count units of 2^-places.
type Vector { x: Integer, y: Integer }

// Multiplies the two as complex numbers, which adds their angles.
fn Vector.times(self, other: Vector) -> Vector {
  Vector {
    x: @x.mul(other.x).sub(@y.mul(other.y)).shr(places),
    y: @x.mul(other.y).add(@y.mul(other.x)).shr(places),
  }
}

// The models count an angle in units of 2^-angle_places turns.
const angle_places = 64 + extra_bits

// Entry k is the point on the unit circle at 2^-(k + 1) turns, from the formulas for half an angle.
const halved_turns: List<Vector> = repeated_halves()

fn repeated_halves() -> List<Vector> {
  radius = Integer.from_int(1).shl(places)
  var points = List<Vector>(), point = Vector { x: radius.neg(), y: Integer.from_int(0) }
  for _ in 0..angle_places {
    points.push(point)
    point = Vector {
      x: radius.add(point.x).magnitude.shl(places - 1).sqrt().to_integer(),
      y: radius.sub(point.x).magnitude.shl(places - 1).sqrt().to_integer(),
    }
  }

  points
}

// Returns how far the worse answer is from the truth, in thousandths of a unit, rounded up. The
// angle is in a measure that has `in_a_turn` to a turn.
pub fn circle_error(angle: Fixed, in_a_turn: Int, cosine: Fixed, sine: Fixed) -> Int {
  turns = units(angle).shl(extra_bits).div_rounded(Integer.from_int(in_a_turn), :half_even)
    else panic("a turn isn't zero")
  fraction = turns.sub(turns.shr(angle_places).shl(angle_places)).magnitude
  var point = Vector { x: Integer.from_int(1).shl(places), y: Integer.from_int(0) }
  for k, turn in halved_turns {
    if fraction.has_bit(angle_places - 1 - k) { point = point.times(turn) }
  }

  shift = places - 64 - extra_bits
  max(thousandths_apart(cosine, point.x.shr(shift)), thousandths_apart(sine, point.y.shr(shift)))
}

// Returns how far `answer` is from the true heading, in thousandths of a unit, rounded up.
pub fn heading_error(x: Fixed, y: Fixed, answer: Fixed) -> Int {
  require x.units != 0 or y.units != 0

  // Each halved turn is taken off the angle, unless that would bring the vector below the x axis.
  var vector = Vector { x: units(x).shl(places), y: units(y).abs().shl(places) }
  var angle = Integer.from_int(0)
  for turn in halved_turns[1..] {
    turned_back = vector.times(Vector { x: turn.x, y: turn.y.neg() })
    angle = angle.shl(1).add_int(Int(not turned_back.y.negative))
    if not turned_back.y.negative { vector = turned_back }
  }

  thousandths_apart(answer, if y.units < 0 { angle.neg() } else { angle })
}

fn thousandths_apart(answer: Fixed, exact: Integer) -> Int {
  gap = units(answer).shl(extra_bits).sub(exact).abs()
  gap.mul_int(1000).shr(extra_bits).add_int(1).to_int() else panic("the answer is wildly wrong")
}

fn units(x: Fixed) -> Integer { Integer.from_i128(x.units) }

// Rounds n / d to a whole count of units.
fn nearest(n: Integer, d: Integer) -> Outcome {
  rounded = n.div_rounded(d, :half_even) else panic("callers don't divide by zero")
  :number(Fixed.from_units(rounded.to_i128() else return :failure(:overflow)))
}
