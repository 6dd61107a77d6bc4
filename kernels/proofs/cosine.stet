// Why the cosine never rises in the first half turn, and so why its sums never wrap. This needs
// nothing about its accuracy.
part of cosine

spec fn last_t() -> Int { (1 << 63) - 1 }

// A factor that's large and falls slowly can't outweigh one that's small and rising.
proof fn product_grows(small: Int, large: Int, next_small: Int, next_large: Int) {
  require 0 <= small <= next_small <= next_large,
    large >= 0,
    large - next_large <= next_small - small
  claim 0 <= small * large / (1 << 64) <= next_small * next_large / (1 << 64)

  mul_monotonic(small, next_large, next_small - small)
}

proof fn square_grows_slowly(s: Int, t: Int) {
  require 0 <= s <= t <= 1 << 63
  claim 0 <= s * s / (1 << 64) <= t * t / (1 << 64) <= 1 << 62
  claim t * t / (1 << 64) - s * s / (1 << 64) <= t - s

  mul_monotonic(s + t, 1 << 64, t - s)
}

proof fn terms_grow(s: Int, t: Int) {
  require 0 <= s <= t <= 1 << 63
  claim 0 <= versine_recipe(s) <= versine_recipe(t)
  claim 0 <= sine_recipe(s) <= sine_recipe(t)

  (v, w) = (s * s / (1 << 64), t * t / (1 << 64))
  square_grows_slowly(s, t)
  cubic.recipe_moves_slowly(versine_terms, v, w)
  product_grows(v, versine_terms.recipe(v), w, versine_terms.recipe(w))
  cubic.recipe_moves_slowly(sine_terms, v, w)
  product_grows(s, sine_terms.recipe(v), t, sine_terms.recipe(w))
}

proof fn falls_within_step(step: Int, s: Int, t: Int) {
  require 0 <= step <= 256, 0 <= s <= t <= 1 << 63
  claim long_recipe(step, t) <= long_recipe(step, s) <= cosines[step].value()

  terms_grow(s, t)
}

proof fn falls_between_steps(step: Int) {
  require 0 <= step < 256
  claim cosines[step + 1].value() <= long_recipe(step, last_t())
    and cosines[step].value() <= 1 << 127
}

proof fn long_recipe_fits(angle: Int) {
  spec step = angle / (1 << 63)
  spec t = angle % (1 << 63)

  require 0 <= angle <= 1 << 71

  claim 0 <= long_recipe(step, t) <= cosines[step].value() <= 1 << 127

  falls_within_step(step, t, last_t())
  if step < 256 { falls_between_steps(step) } else { prove long_recipe(256, 0) == 0 }
}

proof fn next_is_no_more(angle: Int) {
  require 0 <= angle < 1 << 71
  claim quarter_recipe(angle + 1) <= quarter_recipe(angle)

  (step, t) = (angle / (1 << 63), angle % (1 << 63))
  if t == last_t() { falls_between_steps(step) } else { falls_within_step(step, t, t + 1) }
}

proof fn quarter_never_rises(a: Int, b: Int) {
  require 0 <= a <= b <= 1 << 71
  decreases b - a
  claim quarter_recipe(b) <= quarter_recipe(a)

  if a < b {
    next_is_no_more(a)
    quarter_never_rises(a + 1, b)
  }
}

pub proof fn recipe_rises_to_peak(a: Int, b: Int) {
  require -(1 << 63) <= a <= b <= 0
  claim recipe(a) <= recipe(b)

  (from_a, from_b) = (-a * 512, -b * 512)
  quarter_never_rises(min(from_b, 1 << 71), min(from_a, 1 << 71))
  quarter_never_rises(min((1 << 72) - from_a, 1 << 71), min((1 << 72) - from_b, 1 << 71))
}

pub proof fn degrees_recipe_rises_to_peak(a: Int, b: Int) {
  require -(180 << 64) <= a <= b <= 0
  claim degrees_recipe(a) <= degrees_recipe(b)

  (right, straight) = (90 << 64, 180 << 64)
  quarter_never_rises(min(-b, right) * 512 / 360, min(-a, right) * 512 / 360)
  quarter_never_rises(min(straight + a, right) * 512 / 360, min(straight + b, right) * 512 / 360)
}
