// What rounding can and can't do to a cubic.
part of cubic

proof fn product_fits(w: Int, rest: Int) {
  require 0 <= w <= 1 << 64, rest >= 0
  claim 0 <= w * rest / (1 << 64) <= rest
}

proof fn product_moves_slowly(v: Int, at_v: Int, w: Int, at_w: Int) {
  require 0 <= v <= w <= 1 << 63, 0 <= at_v, 0 <= at_w <= 1 << 63, is_near(at_v, at_w, w - v)
  claim is_near(v * at_v / (1 << 64), w * at_w / (1 << 64), w - v)

  product_is_bounded(v, 1 << 63, at_v - at_w, w - v)
}

// Even with its rounding, a cubic never moves further than its argument does.
pub proof fn recipe_moves_slowly(cubic: Cubic, v: Int, w: Int) {
  require 0 <= v <= w <= 1 << 63, cubic.b <= 1 << 63
  claim is_near(cubic.recipe(v), cubic.recipe(w), w - v)

  (inner_v, inner_w) = (less_product(cubic.c, v, cubic.d), less_product(cubic.c, w, cubic.d))
  product_fits(v, cubic.d)
  product_moves_slowly(v, inner_v, w, inner_w)
  product_moves_slowly(v, less_product(cubic.b, v, inner_v), w, less_product(cubic.b, w, inner_w))
}

// The cubic of t^2 / 2^64, as a polynomial in t. It's scaled by 2^384, so that it needs no
// rounding.
pub spec fn Cubic.exact(self) -> [Int] { [@a << 384, 0, -(@b << 256), 0, @c << 128, 0, -@d] }

// A product with t^2 / 2^64 is rounded twice, and each of those loses less than 1.
pub proof fn product_loses_little(t: Int, rest: Int, exact_rest: Int, place: Int, count: Int) {
  spec product = t * t / (1 << 64) * rest / (1 << 64)

  require 0 <= t <= 1 << 64, 0 <= rest <= 1 << 64, place > 0
  require is_near(rest * place, exact_rest, count * place)

  claim is_near((product * place) << 128, t * t * exact_rest, ((count + 2) * place) << 128)

  w = t * t / (1 << 64)
  product_is_bounded(t * t - w * (1 << 64), 1 << 64, rest, 1 << 64)
  lost = t * t * rest - product * (1 << 128)
  product_is_bounded(lost, 2 << 128, place, place)
  product_is_bounded(t * t, 1 << 128, rest * place - exact_rest, count * place)
}

pub proof fn rounding_loses_little(cubic: Cubic, t: Int) {
  spec w = t * t / (1 << 64)

  require 0 <= t <= 1 << 64

  claim cubic.a - cubic.b <= cubic.recipe(w) <= cubic.a
  claim is_near(cubic.recipe(w) << 384, polynomials.value(cubic.exact(), t), 6 << 384)

  prove 0 <= w <= 1 << 64
  inner = less_product(cubic.c, w, cubic.d)
  exact_inner = (cubic.c << 128) - t * t * cubic.d
  middle = less_product(cubic.b, w, inner)
  exact_middle = (cubic.b << 256) - t * t * exact_inner
  product_loses_little(t, cubic.d, cubic.d, 1, 0)
  product_loses_little(t, inner, exact_inner, 1 << 128, 2)
  product_loses_little(t, middle, exact_middle, 1 << 256, 4)
}

// The same for t times the cubic, which is a series of odd powers. The limit of t is in halves.
pub proof fn odd_series_loses_little(cubic: Cubic, t: Int, halves: Int) {
  spec sum = t * cubic.recipe(t * t / (1 << 64)) / (1 << 64)

  require 0 <= t <= halves << 63, halves <= 2

  claim 0 <= sum <= t
  claim is_near(sum << 448, polynomials.value([0] + cubic.exact(), t), (1 + 3 * halves) << 448)

  rounded = cubic.recipe(t * t / (1 << 64))
  rounding_loses_little(cubic, t)
  mul_monotonic(rounded, 1 << 64, t)
  product_is_bounded(
    t,
    halves << 63,
    (rounded << 384) - polynomials.value(cubic.exact(), t),
    6 << 384,
  )
}
