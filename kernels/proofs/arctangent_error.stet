// Why a heading is within 0.8 of a unit. Angles here are in ticks, and 2^192 of those make a unit.
part of arctangent

// The point that the cosine's proof puts at an entry's angle.
spec fn point_of(angle: u64) -> Vector {
  cosine.exact_point(angle / (1 << 57), angle % (1 << 57) * 64)
}

spec fn is_beside_its_point(step: Int) -> Bool {
  opaque

  require 0 <= step < 256

  point_of(step_angles[step]).turn_to(vector(256, step)).slopes_at(0, 65 << 182)
}

proof fn table_is_near() {
  claim every step in 0..256 { is_beside_its_point(step) }
}

proof fn point_is_near(angle: u64) {
  claim point_of(angle).points_at(angle << 189, 10 << 182)

  cosine.exact_point_is_near(angle / (1 << 57), angle % (1 << 57) * 64)
}

proof fn neighbor_is_near(point: Vector, angle: Int, neighbor: Vector) {
  require point.points_at(angle, 10 << 182), point.turn_to(neighbor).slopes_at(0, 65 << 182)
  claim neighbor.points_at(angle, 76 << 182)

  turns.small_turn_adds(point, angle, 10 << 182, neighbor, 0, 65 << 182)
  turns.gap_widens(neighbor, angle, (75 << 182) + (1 << 104), angle, 76 << 182)
}

proof fn step_is_near(step: Int) {
  require 0 <= step < 256
  claim vector(256, step).points_at(step_angles[step] << 189, 76 << 182)

  table_is_near()
  prove is_beside_its_point(step)
  point_is_near(step_angles[step])
  neighbor_is_near(point_of(step_angles[step]), step_angles[step] << 189, vector(256, step))
}

// The vectors (2^72, rest), and the angles that the polynomial would give them with no rounding.
spec fn curve() -> Curve {
  Curve { x: [1 << 72], y: [0, 1], angle: [0] + terms.exact() }
}

proof fn polynomial_is_near(rest: Int) {
  require 0 <= rest <= 1 << 64
  claim rest_angle(rest) >= 0
    and vector(1 << 72, rest).points_at(rest_angle(rest) << 182, 24 << 182)

  turns.seen_curve_is_right(curve(), 1 << 64, rest)
  odd_series_loses_little(terms, rest, 2)
  turns.gap_widens(
    vector(1 << 72, rest),
    curve().angle_at(rest),
    rest * ((1 << 122) + (1 << 104) + 1),
    rest_angle(rest) << 182,
    24 << 182,
  )
}

// Cutting the run to a word and rounding the quotient down hardly turn the vector.
proof fn rest_is_near(x: Int, y: Int, rest: Int) {
  require 1 << 72 <= x < 1 << 73, 0 <= y < 1 << 64, rest == y * (1 << 63) / (x / 512)
  claim 0 <= rest <= 1 << 64
  claim vector(1 << 72, rest).turn_to(vector(x, y)).slopes_at(0, 2 << 182)

  product_is_bounded(rest, 1 << 64, x % 512, 512)
}

// The angle before its last rounding, in units of 2^-74 turns.
spec fn long_angle(slope: Int) -> Int {
  require 0 <= slope < 1 << 64

  step_angles[slope / (1 << 56)] * 128 + rest_angle(rest_recipe(slope))
}

proof fn long_angle_is_near(slope: Int) {
  require 0 <= slope < 1 << 64
  claim long_angle(slope) >= 0
  claim vector(1 << 64, slope).points_at(long_angle(slope) << 182, 103 << 182)

  (step, rest) = (slope / (1 << 56), rest_recipe(slope))
  (x, y) = ((1 << 72) + slope * step, slope % (1 << 56) * 256)
  rest_is_near(x, y, rest)
  polynomial_is_near(rest)
  (angle, gap) = (rest_angle(rest) << 182, (26 << 182) + (1 << 104))
  turns.small_turn_adds(vector(1 << 72, rest), angle, 24 << 182, vector(x, y), 0, 2 << 182)

  step_is_near(step)
  whole = vector(1 << 64, slope)

  // That's the vector turned back by the step's angle, so the two angles add up.
  prove vector(256, step).turn_to(whole) == vector(x, y)
  turns.turn_adds(vector(256, step), step_angles[step] << 189, 76 << 182, whole, angle, gap)
  turns.gap_widens(
    whole,
    long_angle(slope) << 182,
    (76 << 182) + gap + 1,
    long_angle(slope) << 182,
    103 << 182,
  )
}

proof fn shallow_is_near(x: Int, y: Int) {
  spec slope = y * (1 << 64) / x

  require 0 <= y < x

  claim vector(x, y).points_at(slope_recipe(slope) << 192, 779 << 182)

  long_angle_is_near(slope)
  long = long_angle(slope) << 182

  // A slope that's 2^-64 too low is 1 / (2 pi) of a unit too low in angle.
  prove vector(1 << 64, slope).turn_to(vector(x, y)).slopes_at(0, 163 << 182)
  turns.small_turn_adds(vector(1 << 64, slope), long, 103 << 182, vector(x, y), 0, 163 << 182)
  turns.gap_widens(
    vector(x, y),
    long,
    (266 << 182) + (1 << 104),
    slope_recipe(slope) << 192,
    779 << 182,
  )
}

proof fn acute_is_near(x: Int, y: Int) {
  require x >= 0, y >= 0, x != 0 or y != 0
  claim vector(x, y).points_at(acute_recipe(x, y) << 192, (779 << 182) + 2)

  angle = acute_recipe(x, y) << 192
  if x == y {
    turns.diagonal_is_at_an_eighth(x)
    turns.gap_widens(vector(x, y), angle, 0, angle, (779 << 182) + 2)
  } else if x < y {
    // A steep vector is the mirror image of a shallow one.
    shallow_is_near(y, x)
    turns.mirrors_subtract(vector(y, x), (1 << 254) - angle, 779 << 182)
  } else {
    shallow_is_near(x, y)
  }
}

pub proof fn recipe_is_near(x: Int, y: Int) {
  require x != 0 or y != 0
  claim is_near_heading(recipe(x, y), x, y)

  (across, up) = (max(x, -x), max(y, -y))
  acute_is_near(across, up)
  (acute, gap) = (acute_recipe(across, up) << 192, (779 << 182) + 2)
  turns.mirrors_subtract(vector(across, up), acute, gap)
  (upper, upper_gap) = if x < 0 { ((1 << 255) - acute, gap + 2) } else { (acute, gap) }
  turns.mirrors_subtract(vector(x, up), upper, upper_gap)
  (angle, last_gap) = if y < 0 { (-upper, upper_gap + 1) } else { (upper, upper_gap) }
  turns.gap_widens(vector(x, y), angle, last_gap, recipe(x, y) << 192, (4 << 192) / 5 - 1)
}
