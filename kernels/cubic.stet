// The short alternating series that the sine, the cosine and the arctangent all come down to.

part proofs/cubic

import ./lemmas/bounds { is_near, product_is_bounded }
import ./proofs/polynomials

// Coefficients that are all in one unit. No sum goes below zero, since none exceeds the one before.
pub data Cubic { a: u64, b: u64, c: u64, d: u64 } where d <= c <= b <= a

// The exact bits of `at`, in plain integers.
pub spec fn Cubic.recipe(self, w: Int) -> Int {
  opaque

  less_product(@a, w, less_product(@b, w, less_product(@c, w, @d)))
}

spec fn less_product(coefficient: Int, w: Int, rest: Int) -> Int {
  coefficient - w * rest / (1 << 64)
}

// Returns a - b w + c w^2 - d w^3, for a w in units of 2^-64. Each product is rounded down.
pub inline fn Cubic.at(self, w: u64) -> u64 {
  claim never panics
  claim result == @recipe(w)

  @a - w.mul_high(@b - w.mul_high(@c - w.mul_high(@d)))
}
