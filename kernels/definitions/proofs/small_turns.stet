// A tiny angle in radians is its slope. Adding up such angles gives the angle along a whole curve.
part of turns

// The angle of (2^160, 1), in ticks. It's 2^96 / (2 pi), rounded down.
spec fn sliver() -> Int { 0x28be_60db_9391_054a_7f09_d5f4 }

// The ticks in a radian, to 93 bits.
pub spec fn radian() -> Int { sliver() << 160 }

spec fn sloped(rise: Int) -> Vector { vector(1 << 160, rise) }

proof fn lies_between_seen(low: Vector, v: Vector, high: Vector, angle: Int) {
  require low.is_seen_at(angle, 1), high.is_seen_at(angle, 1)
  require not v.is_zero(), low.is_no_later(v), v.is_no_later(high)
  claim v.points_at(angle, 1)

  bound_is_safe(low, 256, false)
  bound_is_safe(high, 256, true)
  bits_keep_order(low, v, 256)
  bits_keep_order(v, high, 256)
}

// Each rise of 1 turns the vector by very nearly as much as the first did.
proof fn next_sliver_is_near(rise: Int) {
  spec turn = sloped(rise).turn_to(sloped(rise + 1))

  require 0 <= rise <= 1 << 100

  claim turn.points_at(sliver(), 1)

  square_grows(rise, 1 << 100)
  prove turn == vector((1 << 320) + square(rise) + rise, 1 << 160)
  lies_between_seen(vector((1 << 160) + (1 << 41), 1), turn, sloped(1), sliver())
}

proof fn slivers_add_up(rise: Int) {
  require 0 <= rise <= (1 << 100) + 1
  decreases rise
  claim sloped(rise).points_at(rise * sliver(), 2 * rise)

  if rise == 0 {
    axis_is_at_zero(1 << 160)
  } else {
    slivers_add_up(rise - 1)
    next_sliver_is_near(rise - 1)
    turn_adds(sloped(rise - 1), (rise - 1) * sliver(), 2 * (rise - 1), sloped(rise), sliver(), 1)
  }
}

proof fn lies_between_slivers(v: Vector, rise: Int) {
  require v.x > 0, v.y >= 0, 0 <= rise <= 1 << 100
  require rise * v.x <= v.y * (1 << 160) <= (rise + 1) * v.x
  claim v.points_at(rise * sliver(), 1 << 102)

  slivers_add_up(rise)
  slivers_add_up(rise + 1)
  bits_fit(sloped(rise), 256)
  bits_fit(sloped(rise + 1), 256)
  bits_keep_order(sloped(rise), v, 256)
  bits_keep_order(v, sloped(rise + 1), 256)
}

// Whether the slope is at most 2^-60, and as a count of radians is within `gap` ticks of `angle`.
pub spec fn Vector.slopes_at(self, angle: Int, gap: Int) -> Bool {
  @x > 0 and is_near(@y * (1 << 60), 0, @x) and is_near(@y * radian(), angle * @x, gap * @x)
}

proof fn upward_slope_is_angle(v: Vector, angle: Int, gap: Int) {
  require v.slopes_at(angle, gap), v.y >= 0
  claim v.points_at(angle, gap + (1 << 103))

  rise = v.y * (1 << 160) / v.x
  lies_between_slivers(v, rise)
  gap_widens(v, rise * sliver(), 1 << 102, angle, gap + (1 << 103))
}

proof fn slope_is_angle(v: Vector, angle: Int, gap: Int) {
  require v.slopes_at(angle, gap)
  claim v.points_at(angle, gap + (1 << 104) - 1)

  if v.y >= 0 {
    upward_slope_is_angle(v, angle, gap)
  } else {
    upward_slope_is_angle(v.mirrored(), -angle, gap)
    mirrors_subtract(v.mirrored(), -angle, gap + (1 << 103))
    gap_widens(v, angle, gap + (1 << 103) + 1, angle, gap + (1 << 104) - 1)
  }
}

pub proof fn small_turn_adds(v: Vector, a: Int, v_gap: Int, w: Vector, b: Int, turn_gap: Int) {
  require v.points_at(a, v_gap), v.turn_to(w).slopes_at(b, turn_gap)
  claim w.points_at(a + b, v_gap + turn_gap + (1 << 104))

  slope_is_angle(v.turn_to(w), b, turn_gap)
  turn_adds(v, a, v_gap, w, b, turn_gap + (1 << 104) - 1)
}

// Three polynomials: the parts of a vector, and its supposed angle in units of 2^-266 ticks.
pub spec data Curve { x: [Int], y: [Int], angle: [Int] }

pub spec fn Curve.point_at(self, t: Int) -> Vector { vector(value(@x, t), value(@y, t)) }

pub spec fn Curve.angle_at(self, t: Int) -> Int { value(@angle, t) >> 266 }

// The two parts of the turn from each point of a curve to the next, and the growth of its supposed
// angle. They're kept out of a record, since the prover works out plain lists far faster.
spec fn dots(x: [Int], y: [Int]) -> [Int] { plus(product(x, shifted(x)), product(y, shifted(y))) }

spec fn crosses(x: [Int], y: [Int]) -> [Int] {
  minus(product(x, shifted(y)), product(y, shifted(x)))
}

spec fn growths(angle: [Int]) -> [Int] { minus(shifted(angle), angle) }

proof fn steps_are_right(curve: Curve, t: Int) {
  spec turn = curve.point_at(t).turn_to(curve.point_at(t + 1))

  claim turn == vector(value(dots(curve.x, curve.y), t), value(crosses(curve.x, curve.y), t))
  claim value(growths(curve.angle), t) == value(curve.angle, t + 1) - value(curve.angle, t)

  (x, y) = (curve.x, curve.y)
  polynomials.shifted_moves(x, t)
  polynomials.product_multiplies(x, shifted(x), t)
  polynomials.product_multiplies(x, shifted(y), t)
  polynomials.product_multiplies(y, shifted(x), t)
  polynomials.plus_adds(product(x, shifted(x)), product(y, shifted(y)), t)
  polynomials.minus_subtracts(product(x, shifted(y)), product(y, shifted(x)), t)
  polynomials.minus_subtracts(shifted(curve.angle), curve.angle, t)
}

// Whether the coefficients show that each of these turns up to `limit` is tiny, and has a slope
// within 2^122 ticks of its growth.
spec fn are_seen_right(dot: [Int], cross: [Int], growth: [Int], limit: Int) -> Bool {
  error = minus(polynomials.times(cross, radian() << 266), product(growth, dot))
  is_seen_below(1, [1], 1, dot, limit)
    and is_seen_below(0, [1], 1, cross, limit)
    and is_seen_below(1 << 60, cross, 1, dot, limit)
    and is_seen_below(1, error, 1 << 388, dot, limit)
    and is_seen_below(-1, error, 1 << 388, dot, limit)
}

proof fn seen_step_is_right(dot: [Int], cross: [Int], growth: [Int], limit: Int, t: Int) {
  spec turn = vector(value(dot, t), value(cross, t))

  require are_seen_right(dot, cross, growth, limit), 0 <= t <= limit

  claim turn.x > 0 and 0 <= turn.y * (1 << 60) <= turn.x
  claim is_near(turn.y * (radian() << 266), value(growth, t) * turn.x, turn.x << 388)

  error = minus(polynomials.times(cross, radian() << 266), product(growth, dot))
  polynomials.product_multiplies(growth, dot, t)
  polynomials.times_multiplies(cross, radian() << 266, t)
  polynomials.minus_subtracts(polynomials.times(cross, radian() << 266), product(growth, dot), t)
  polynomials.seen_is_below(1, [1], 1, dot, limit, t)
  polynomials.seen_is_below(0, [1], 1, cross, limit, t)
  polynomials.seen_is_below(1 << 60, cross, 1, dot, limit, t)
  polynomials.seen_is_below(1, error, 1 << 388, dot, limit, t)
  polynomials.seen_is_below(-1, error, 1 << 388, dot, limit, t)
}

// Cutting the supposed angles to whole ticks changes a step by less than one.
proof fn cut_step_is_near(turn: Vector, growth: Int, cut: Int) {
  require turn.x > 0, 0 <= turn.y * (1 << 60) <= turn.x, is_near(cut << 266, growth, 1 << 266)
  require is_near(turn.y * (radian() << 266), growth * turn.x, turn.x << 388)
  claim turn.slopes_at(cut, (1 << 122) + 1)

  mul_monotonic((cut - 1) << 266, growth, turn.x)
}

// Whether the curve starts on the x axis, and can be seen to keep to its angle as far as `limit`.
pub spec fn Curve.is_seen_right(self, limit: Int) -> Bool {
  @point_at(0).x > 0
    and @point_at(0).y == 0
    and @angle_at(0) == 0
    and are_seen_right(dots(@x, @y), crosses(@x, @y), growths(@angle), limit)
}

pub proof fn seen_curve_is_right(curve: Curve, limit: Int, t: Int) {
  require curve.is_seen_right(limit), 0 <= t <= limit
  decreases t
  claim curve.point_at(t).points_at(curve.angle_at(t), t * ((1 << 122) + (1 << 104) + 1))

  if t == 0 {
    axis_is_at_zero(curve.point_at(0).x)
    return
  }

  (before, now) = (curve.point_at(t - 1), curve.point_at(t))
  cut = curve.angle_at(t) - curve.angle_at(t - 1)
  gap = (t - 1) * ((1 << 122) + (1 << 104) + 1)
  seen_curve_is_right(curve, limit, t - 1)
  steps_are_right(curve, t - 1)
  seen_step_is_right(
    dots(curve.x, curve.y),
    crosses(curve.x, curve.y),
    growths(curve.angle),
    limit,
    t - 1,
  )
  cut_step_is_near(before.turn_to(now), value(growths(curve.angle), t - 1), cut)
  small_turn_adds(before, curve.angle_at(t - 1), gap, now, cut, (1 << 122) + 1)
}
