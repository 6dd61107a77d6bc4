// What rounding can and can't do to a cubic.
part of cubic

proof fn product_fits(w: Int, rest: Int) {
  require 0 <= w <= 1 << 64, rest >= 0
  claim 0 <= w * rest / (1 << 64) <= rest
}

pub proof fn recipe_fits(cubic: Cubic, w: Int) {
  require 0 <= w <= 1 << 64
  claim cubic.a - cubic.b <= cubic.recipe(w) <= cubic.a

  inner = less_product(cubic.c, w, cubic.d)
  product_fits(w, cubic.d)
  product_fits(w, inner)
  product_fits(w, less_product(cubic.b, w, inner))
}

proof fn product_moves_slowly(v: Int, at_v: Int, w: Int, at_w: Int) {
  require 0 <= v <= w <= 1 << 63, 0 <= at_v, 0 <= at_w <= 1 << 63, is_near(at_v, at_w, w - v)
  claim is_near(v * at_v / (1 << 64), w * at_w / (1 << 64), w - v)

  product_is_bounded(v, 1 << 63, at_v - at_w, w - v)
  mul_monotonic(at_w, 1 << 63, w - v)
  prove is_near(v * at_v, w * at_w, (w - v) << 64)
}

// Even with its rounding, a cubic never moves further than its argument does.
pub proof fn recipe_moves_slowly(cubic: Cubic, v: Int, w: Int) {
  require 0 <= v <= w <= 1 << 63, cubic.b <= 1 << 63
  claim is_near(cubic.recipe(v), cubic.recipe(w), w - v)

  (inner_v, inner_w) = (less_product(cubic.c, v, cubic.d), less_product(cubic.c, w, cubic.d))
  product_fits(v, cubic.d)
  product_fits(w, cubic.d)
  product_fits(v, inner_v)
  product_fits(w, inner_w)
  product_moves_slowly(v, cubic.d, w, cubic.d)
  product_moves_slowly(v, inner_v, w, inner_w)
  product_moves_slowly(v, less_product(cubic.b, v, inner_v), w, less_product(cubic.b, w, inner_w))
}
