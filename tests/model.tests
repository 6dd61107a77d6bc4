// Slow and obvious versions of the arithmetic, on integers of any size. They're written from
// SPEC.md, and call none of the package's arithmetic.
import big { Integer }
import sixtyfour { Fixed, MathError }

pub type Outcome = number(Fixed) | failure(MathError)

// Turns a call of the package into a value that can be compared with the model's.
pub fn outcome(call: fn() -> Fixed fails MathError) -> Outcome {
  :number(call() catch e { return :failure(e) })
}

pub fn mul(a: Fixed, b: Fixed) -> Outcome {
  nearest(units(a).mul(units(b)), Integer.from_int(1).shl(64))
}

pub fn div(a: Fixed, b: Fixed) -> Outcome {
  if b.units == 0 { :failure(:division_by_zero) } else { nearest(units(a).shl(64), units(b)) }
}

pub fn sqrt(x: Fixed) -> Outcome {
  if x.units < 0 { return :failure(:out_of_domain) }
  root = units(x).magnitude.shl(64).sqrt().to_integer()
  :number(Fixed.from_units(root.to_i128() else panic("a root is below 2^96")))
}

fn units(x: Fixed) -> Integer { Integer.from_i128(x.units) }

// Rounds n / d to a whole count of units.
fn nearest(n: Integer, d: Integer) -> Outcome {
  rounded = n.div_rounded(d, :half_even) else panic("callers don't divide by zero")
  :number(Fixed.from_units(rounded.to_i128() else return :failure(:overflow)))
}
