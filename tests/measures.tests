// The two ways to measure an angle, so that one test can try the calls of both.
import sixtyfour { Fixed, rotate, rotate_degrees }

pub table Measure | in_a_turn: Int {
  turns           | 1
  degrees         | 360
}

// Returns the angle of this many 2^-64 turns, which is exact in either measure.
pub fn Measure.angle(self, units: i128) -> Fixed { Fixed.from_units(units * @in_a_turn) }

pub fn Measure.right_angle(self) -> Fixed { @angle(1 << 62) }

pub fn Measure.sin(self, angle: Fixed) -> Fixed {
  match self {
    :turns => angle.sin()
    :degrees => angle.sin_degrees()
  }
}

pub fn Measure.cos(self, angle: Fixed) -> Fixed {
  match self {
    :turns => angle.cos()
    :degrees => angle.cos_degrees()
  }
}

pub fn Measure.rotate(self, x: Fixed, y: Fixed, angle: Fixed) -> (Fixed, Fixed) {
  match self {
    :turns => rotate(x, y, angle)
    :degrees => rotate_degrees(x, y, angle)
  }
}
