// A physics step, an interest curve and a price formula. Every machine prints the same digits.
import sixtyfour { Fixed, one, zero }

// Drops a ball at 60 frames a second, and returns the frame in which it lands.
fn landing_frame(start: Fixed, gravity: Fixed) -> Int {
  frame_time = one.div(Fixed.from_int(60))
  var height = start, speed = zero, frame = 0
  while height > zero {
    speed = speed.add(gravity.mul(frame_time))
    height = height.sub(speed.mul(frame_time))
    frame += 1
  }

  frame
}

// Returns principal * (1 + rate)^years. The years needn't be whole.
fn compound(principal: Fixed, rate: Fixed, years: Fixed) -> Fixed {
  principal.mul(one.add(rate).log2().mul(years).exp2())
}

fn main() {
  frame = landing_frame(Fixed.from_int(100), Fixed.parse("9.81"))
  Console.print("A ball dropped from 100 m lands in frame {frame}")

  balance = compound(Fixed.from_int(1000), Fixed.parse("0.05"), Fixed.parse("2.5"))
  Console.print("1000 at 5% for 2.5 years grows to {balance}")

  mean = Fixed.parse("19.99").mul(Fixed.parse("24.5")).sqrt()
  Console.print("The geometric mean of 19.99 and 24.5 is {mean}")

  _ = Fixed.from_int(63).exp2() catch e { Console.print("2^63 is refused: {e}") }
}
