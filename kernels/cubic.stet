// The short alternating series that the sine, the cosine and the arctangent all come down to.

// Coefficients that are all in one unit. No sum goes below zero, since none exceeds the one before.
pub data Cubic { a: u64, b: u64, c: u64, d: u64 } where d <= c <= b <= a

// Returns a - b w + c w^2 - d w^3, for a w in units of 2^-64. Each product is rounded down.
pub inline fn Cubic.at(self, w: u64) -> u64 {
  @a - w.mul_high(@b - w.mul_high(@c - w.mul_high(@d)))
}
