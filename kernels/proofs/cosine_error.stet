// Why a cosine is within 0.8 of a unit.
//
// With no rounding, the table and the polynomials would give a point that's almost on the unit
// circle, at almost the right angle. The cosine is that point's x, but for what rounding loses.
part of cosine

spec fn entry(step: Int) -> Vector {
  require 0 <= step <= 256

  vector(cosines[step].value(), cosines[256 - step].value())
}

proof fn entry_is_near(step: Int) {
  require 0 <= step <= 256
  decreases step
  claim entry(step).points_at(step << 246, step << 132)

  if step == 0 {
    turns.axis_is_at_zero(entry(step).x)
  } else {
    entry_is_near(step - 1)
    entries_turn_evenly(step - 1)
    next_entry_is_near(entry(step - 1), entry(1), entry(step), step - 1)
  }
}

// Turning any entry by the first step gives very nearly the next.
proof fn entries_turn_evenly(step: Int) {
  require 0 <= step < 256
  claim entry(1).is_seen_at(1 << 246, 1 << 130)
  claim entry(step).times(entry(1)).turn_to(entry(step + 1)).slopes_at(0, 1 << 130)

  prove every i in 0..256 {
    entry(i).times(entry(1)).turn_to(entry(i + 1)).slopes_at(0, 1 << 130)
  }
}

proof fn next_entry_is_near(now: Vector, first: Vector, next: Vector, step: Int) {
  require now.points_at(step << 246, step << 132), first.is_seen_at(1 << 246, 1 << 130)
  require now.times(first).turn_to(next).slopes_at(0, 1 << 130)
  claim next.points_at((step + 1) << 246, (step + 1) << 132)

  (angle, gap) = ((step + 1) << 246, (step << 132) + (1 << 130) + 1)
  turns.seen_points_at(first, 1 << 246, 1 << 130)
  turns.angles_add(now, step << 246, step << 132, first, 1 << 246, 1 << 130)
  turns.small_turn_adds(now.times(first), angle, gap, next, 0, 1 << 130)
  turns.gap_widens(next, angle, gap + (1 << 130) + (1 << 104), angle, (step + 1) << 132)
}

proof fn entry_is_on_circle(step: Int) {
  require 0 <= step <= 256
  claim is_near(entry(step).norm(), 1 << 254, 1 << 128)
  claim entry(step).x <= 1 << 127 and entry(step).y <= 1 << 127

  prove every i in 0..=256 {
    is_near(entry(i).norm(), 1 << 254, 1 << 128)
      and entry(i).x <= 1 << 127
      and entry(i).y <= 1 << 127
  }
}

// The cosine and the sine of t * 2^-73 turns by the exact polynomials, in units of 2^-589.
spec fn curve() -> Curve {
  Curve {
    x: [1 << 589, 0] + polynomials.times(versine_terms.exact(), -1),
    y: polynomials.times([0] + sine_terms.exact(), 1 << 71),
    angle: [0, 1 << 449],
  }
}

proof fn curve_is_near(t: Int) {
  require 0 <= t <= 1 << 63
  claim curve().point_at(t).points_at(t << 183, 9 << 182)

  turns.seen_curve_is_right(curve(), 1 << 63, t)
  gap = t * ((1 << 122) + (1 << 104) + 1)
  turns.gap_widens(curve().point_at(t), t << 183, gap, t << 183, 9 << 182)
}

proof fn curve_is_on_circle(t: Int) {
  require 0 <= t <= 1 << 63
  claim is_near(curve().point_at(t).norm(), 1 << 1178, 1 << 1108)

  (x, y) = (curve().x, curve().y)
  norm = polynomials.plus(polynomials.product(x, x), polynomials.product(y, y))
  polynomials.product_multiplies(x, x, t)
  polynomials.product_multiplies(y, y, t)
  polynomials.plus_adds(polynomials.product(x, x), polynomials.product(y, y), t)
  polynomials.seen_is_below(1, norm, (1 << 1178) + (1 << 1108), [1], 1 << 63, t)
  polynomials.seen_is_below((1 << 1178) - (1 << 1108), [1], 1, norm, 1 << 63, t)
}

proof fn terms_are_near(t: Int) {
  spec exact = curve().point_at(t)

  require 0 <= t <= 1 << 63

  claim 0 <= versine_recipe(t) <= 1 << 63
    and is_near(versine_recipe(t) << 512, (1 << 589) - exact.x, 8 << 512)
  claim 0 <= sine_recipe(t) <= 1 << 63 and is_near(sine_recipe(t) << 519, exact.y, 4 << 519)

  cubic.odd_series_loses_little(sine_terms, t, 1)

  (rounded, unrounded) =
    (versine_terms.recipe(t * t / (1 << 64)), polynomials.value(versine_terms.exact(), t))
  square_grows_slowly(t, t)
  cubic.rounding_loses_little(versine_terms, t)
  cubic.product_loses_little(t, rounded, unrounded, 1 << 384, 6)
}

// The point at a whole number of steps and t * 2^-73 turns, in units of 2^-716.
pub spec fn exact_point(step: Int, t: Int) -> Vector {
  require 0 <= step <= 256

  entry(step).times(curve().point_at(t))
}

pub proof fn exact_point_is_near(step: Int, t: Int) {
  spec angle = (step << 246) + (t << 183)

  require 0 <= step <= 256, 0 <= t <= 1 << 63

  claim exact_point(step, t).points_at(angle, 10 << 182)

  entry_is_near(step)
  curve_is_near(t)
  turns.angles_add(entry(step), step << 246, step << 132, curve().point_at(t), t << 183, 9 << 182)
  turns.gap_widens(exact_point(step, t), angle, (step << 132) + (9 << 182) + 1, angle, 10 << 182)
}

proof fn product_is_on_circle(v: Vector, w: Vector) {
  require is_near(v.norm(), 1 << 254, 1 << 128), is_near(w.norm(), 1 << 1178, 1 << 1108)
  claim is_near(v.times(w).norm(), 1 << 1432, 1 << 1363)

  product_is_bounded(v.norm() - (1 << 254), 1 << 128, w.norm(), 1 << 1179)
}

// What one term of the fall loses, when an entry is cut to its high word and the factor is rounded.
proof fn term_loses_little(whole: Int, rounded: Int, exact: Int, place: Int, count: Int) {
  spec product = whole / (1 << 64) * rounded

  require 0 <= whole <= 1 << 127, 0 <= rounded <= 1 << 63, place > 0
  require is_near(rounded * place, exact, count * place)

  claim product >= 0
    and is_near((product * place) << 64, whole * exact, ((count + 1) * place) << 127)

  product_is_bounded(whole, 1 << 127, rounded * place - exact, count * place)
  product_is_bounded(whole % (1 << 64), 1 << 64, rounded, 1 << 63)
}

proof fn long_recipe_is_near(step: Int, t: Int) {
  require 0 <= step <= 256, 0 <= t <= 1 << 63
  claim is_near(long_recipe(step, t) << 589, exact_point(step, t).x, 6 << 646)

  (start, part) = (entry(step), curve().point_at(t))
  entry_is_on_circle(step)
  terms_are_near(t)
  term_loses_little(start.x, versine_recipe(t), (1 << 589) - part.x, 1 << 512, 8)
  term_loses_little(start.y, sine_recipe(t), part.y, 1 << 519, 4)
}

// Whether a point in units of 2^-716 is close enough to show that a cosine is right. The angle and
// the gap are in ticks.
spec fn is_witness(point: Vector, cosine: Int, angle: Int, gap: Int) -> Bool {
  is_near(point.norm(), 1 << 1432, 1 << 1363)
    and point.points_at(angle, gap)
    and is_near(point.x, cosine << 652, 38 << 646)
}

proof fn quarter_is_near(angle: Int) {
  spec point = exact_point(angle / (1 << 63), angle % (1 << 63))

  require 0 <= angle <= 1 << 71

  claim is_witness(point, quarter_recipe(angle), angle << 183, 10 << 182)

  (step, t) = (angle / (1 << 63), angle % (1 << 63))
  exact_point_is_near(step, t)
  entry_is_on_circle(step)
  curve_is_on_circle(t)
  product_is_on_circle(entry(step), curve().point_at(t))
  long_recipe_fits(angle)
  long_recipe_is_near(step, t)
}

// A witness for one angle gives one for its mirror images, and for any whole turns more. It also
// serves for a `target` that's up to 2^-73 turns from those, as an angle in degrees may be.
proof fn witness_unfolds(
  point: Vector,
  cosine: Int,
  angle: Int,
  is_left: Bool,
  is_below: Bool,
  whole: Int,
  target: Int,
) {
  spec upper = if is_left { (1 << 255) - angle } else { angle }
  spec unfolded = whole * (1 << 256) + if is_below { -upper } else { upper }

  require is_witness(point, cosine, angle, 10 << 182), is_near(unfolded, target, 1 << 183)

  claim turns.is_near_cosine_of_ticks(if is_left { -cosine } else { cosine }, target)

  x = if is_left { -point.x } else { point.x }
  image = vector(x, if is_below { -point.y } else { point.y })
  upper_gap = (10 << 182) + 2 * Int(is_left)
  turns.mirrors_subtract(point, angle, 10 << 182)
  turns.mirrors_subtract(vector(x, point.y), upper, upper_gap)
  gap = upper_gap + Int(is_below)
  turns.whole_turns_add(image, if is_below { -upper } else { upper }, gap, whole)
  turns.gap_widens(image, unfolded, gap, target, 1 << 186)
  witness_is_enough(image, if is_left { -cosine } else { cosine }, target)
}

proof fn witness_is_enough(point: Vector, cosine: Int, angle: Int) {
  require is_witness(point, cosine, angle, 1 << 186)
  claim turns.is_near_cosine_of_ticks(cosine, angle)

  prove is_beside_circle(point, angle)
}

pub proof fn recipe_is_near(units: Int) {
  claim turns.is_near_cosine(recipe(units), units)

  fraction = units.floor_mod(1 << 64)
  from_peak = min(fraction, (1 << 64) - fraction)
  (is_left, is_below) = (from_peak > 1 << 62, fraction > 1 << 63)
  angle = (if is_left { (1 << 63) - from_peak } else { from_peak }) * 512
  point = exact_point(angle / (1 << 63), angle % (1 << 63))
  quarter_is_near(angle)
  whole = units.floor_div(1 << 64) + Int(is_below)
  target = units << 192
  witness_unfolds(point, quarter_recipe(angle), angle << 183, is_left, is_below, whole, target)
}

pub proof fn degrees_recipe_is_near(units: Int) {
  claim turns.is_near_cosine_of_degrees(degrees_recipe(units), units)

  in_turn = units.floor_mod(360 << 64)
  from_peak = min(in_turn, (360 << 64) - in_turn)
  (is_left, is_below) = (from_peak > 90 << 64, in_turn > 180 << 64)
  angle = (if is_left { (180 << 64) - from_peak } else { from_peak }) * 512 / 360
  point = exact_point(angle / (1 << 63), angle % (1 << 63))
  quarter_is_near(angle)
  whole = units.floor_div(360 << 64) + Int(is_below)
  target = (units << 192).floor_div(360)
  witness_unfolds(point, quarter_recipe(angle), angle << 183, is_left, is_below, whole, target)
}
