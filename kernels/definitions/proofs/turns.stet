// The laws of angles, and a way to confirm one by working it out.
part of turns

// The mirror image in the x axis.
pub spec fn Vector.mirrored(self) -> Vector { vector(@x, -@y) }

// A vector whose angle is that from this one to the other. Its parts are their dot product and
// their cross product.
pub spec fn Vector.turn_to(self, other: Vector) -> Vector { @mirrored().times(other) }

// Whether this vector's angle is at most the other's, with both taken from 0 to 1.
spec fn Vector.is_no_later(self, other: Vector) -> Bool {
  if @is_past_half() == other.is_past_half() {
    @turn_to(other).y >= 0
  } else {
    other.is_past_half()
  }
}

proof fn product_is_not_zero(v: Vector, w: Vector) {
  require not v.is_zero(), not w.is_zero()
  claim not v.times(w).is_zero()
}

// Whether the vector is in the second or the fourth quadrant, counting the axis where each starts.
spec fn Vector.is_in_late_quadrant(self) -> Bool { (@x <= 0 and @y > 0) or (@x >= 0 and @y < 0) }

proof fn square_shows_quadrant(v: Vector) {
  claim v.times(v).is_past_half() == v.is_in_late_quadrant()
}

proof fn bits_fit(v: Vector, count: Int) {
  require count >= 0
  decreases count
  claim 0 <= angle_bits(v, count) < 1 << count

  if count > 0 { bits_fit(v.times(v), count - 1) }
}

proof fn squares_keep_order(v: Vector, w: Vector) {
  require not v.is_zero(), not w.is_zero(), v.is_past_half() == w.is_past_half()
  require v.turn_to(w).y >= 0
  claim v.times(v).is_no_later(w.times(w))

  turn = v.turn_to(w)
  prove v.times(v).turn_to(w.times(w)).y == 2 * turn.x * turn.y
}

proof fn bits_keep_order(v: Vector, w: Vector, count: Int) {
  require not v.is_zero(), not w.is_zero(), v.is_no_later(w), count >= 0
  decreases count
  claim angle_bits(v, count) <= angle_bits(w, count)

  if count == 0 { return }

  if v.is_past_half() == w.is_past_half() {
    squares_keep_order(v, w)
    bits_keep_order(v.times(v), w.times(w), count - 1)
  } else {
    bits_fit(v.times(v), count - 1)
  }
}

// 1 if two angles add up to a turn or more, given the halves that they and their sum are in.
spec fn carry(v: Vector, w: Vector, product: Vector) -> Int {
  Int(Int(v.is_past_half()) + Int(w.is_past_half()) > Int(product.is_past_half()))
}

spec fn quadrant(v: Vector) -> Int { 2 * Int(v.is_past_half()) + Int(v.is_in_late_quadrant()) }

// The first bits add up as they would in long addition.
proof fn first_bits_add(v: Vector, w: Vector, product: Vector) {
  require not v.is_zero(), not w.is_zero(), product == v.times(w)
  claim Int(v.is_past_half())
      + Int(w.is_past_half())
      + carry(v.times(v), w.times(w), product.times(product))
    == Int(product.is_past_half()) + 2 * carry(v, w, product)

  square_shows_quadrant(v)

  // A product is in the sum of its factors' quadrants, or in the next.
  prove (quadrant(product) - quadrant(v) - quadrant(w)).floor_mod(4) <= 1
}

proof fn bits_add(v: Vector, w: Vector, product: Vector, count: Int) {
  spec whole_turn = if carry(v, w, product) == 1 { 1 << count } else { 0 }

  require not v.is_zero(), not w.is_zero(), product == v.times(w), count >= 0
  decreases count

  claim 0
    <= whole_turn + angle_bits(product, count) - angle_bits(v, count) - angle_bits(w, count)
    <= 1

  if count == 0 { return }

  first_bits_add(v, w, product)
  bits_add(v.times(v), w.times(w), product.times(product), count - 1)
}

pub proof fn gap_widens(v: Vector, angle: Int, gap: Int, other: Int, wider: Int) {
  require v.points_at(angle, gap), is_near(angle, other, wider - gap)
  claim v.points_at(other, wider)
}

pub proof fn whole_turns_add(v: Vector, angle: Int, gap: Int, turns: Int) {
  require v.points_at(angle, gap)
  claim v.points_at(angle + turns * (1 << 256), gap)
}

pub proof fn angles_add(v: Vector, a: Int, v_gap: Int, w: Vector, b: Int, w_gap: Int) {
  require v.points_at(a, v_gap), w.points_at(b, w_gap)
  claim v.times(w).points_at(a + b, v_gap + w_gap + 1)

  product_is_not_zero(v, w)
  bits_add(v, w, v.times(w), 256)
}

proof fn length_is_ignored(v: Vector, factor: Int) {
  spec long = vector(v.x * factor, v.y * factor)

  require not v.is_zero(), factor > 0

  claim angle_bits(long, 256) == angle_bits(v, 256)

  bits_keep_order(v, long, 256)
  bits_keep_order(long, v, 256)
}

pub proof fn turn_adds(v: Vector, a: Int, v_gap: Int, w: Vector, b: Int, turn_gap: Int) {
  require v.points_at(a, v_gap), v.turn_to(w).points_at(b, turn_gap)
  claim w.points_at(a + b, v_gap + turn_gap + 1)

  angles_add(v, a, v_gap, v.turn_to(w), b, turn_gap)
  prove v.times(v.turn_to(w)) == vector(w.x * v.norm(), w.y * v.norm())
  length_is_ignored(w, v.norm())
}

proof fn axis_has_no_bits(x: Int, count: Int) {
  require x > 0
  decreases count
  claim angle_bits(vector(x, 0), count) == 0

  if count > 0 { axis_has_no_bits(x * x, count - 1) }
}

pub proof fn axis_is_at_zero(x: Int) {
  require x > 0
  claim vector(x, 0).points_at(0, 0)

  axis_has_no_bits(x, 256)
}

pub proof fn diagonal_is_at_an_eighth(x: Int) {
  require x > 0
  claim vector(x, x).points_at(1 << 253, 0)

  // Two squarings bring it to the negative x axis, and one more to the positive.
  (up, left) = (2 * x * x, -(2 * x * x) * (2 * x * x))
  axis_has_no_bits(left * left, 253)
}

// Mirroring in the x axis, the diagonal or the y axis takes the angle from 0, 1/4 or 1/2 of a turn.
pub proof fn mirrors_subtract(v: Vector, angle: Int, gap: Int) {
  require v.points_at(angle, gap)
  claim vector(v.x, -v.y).points_at(-angle, gap + 1)
  claim vector(v.y, v.x).points_at((1 << 254) - angle, gap + 2)
  claim vector(-v.x, v.y).points_at((1 << 255) - angle, gap + 2)

  axis_has_no_bits(v.norm(), 256)
  bits_add(v, v.mirrored(), vector(v.norm(), 0), 256)
  prove v.mirrored().points_at(-angle, gap + 1)
  angles_add(v.mirrored(), -angle, gap + 1, vector(0, 1), 1 << 254, 0)
  angles_add(v.mirrored(), -angle, gap + 1, vector(-1, 0), 1 << 255, 0)
}

// The vector cut to 320 bits, and rounded toward a later angle or an earlier one.
spec fn shortened(v: Vector, is_later: Bool) -> Vector {
  opaque

  size = max(max(max(v.x, -v.x), max(v.y, -v.y)), 1)
  x_extra = if (v.y < 0) == is_later { size - 1 } else { 0 }
  y_extra = if (v.x > 0) == is_later { size - 1 } else { 0 }
  vector((v.x * (1 << 320) + x_extra).floor_div(size), (v.y * (1 << 320) + y_extra).floor_div(size))
}

// A bound on the bits, from above or from below. Each square is shortened where that errs on the
// safe side, so the prover can work this out for a constant. That's too slow for a whole table.
spec fn bits_bound(v: Vector, count: Int, is_above: Bool) -> Int {
  decreases count

  if count <= 0 { return 0 }
  rest = bits_bound(stand_in(v.times(v), is_above), count - 1, is_above)
  (if v.is_past_half() { 1 << (count - 1) } else { 0 }) + rest
}

spec fn stand_in(v: Vector, is_later: Bool) -> Vector {
  short = shortened(v, is_later)
  is_safe = if is_later { v.is_no_later(short) } else { short.is_no_later(v) }
  if is_safe and not short.is_zero() { short } else { v }
}

proof fn stand_in_is_safe(v: Vector, count: Int, is_later: Bool) {
  spec other = stand_in(v, is_later)

  require not v.is_zero(), count >= 0

  claim not other.is_zero()
  claim if is_later {
    angle_bits(v, count) <= angle_bits(other, count)
  } else {
    angle_bits(other, count) <= angle_bits(v, count)
  }

  if other == v { return }
  if is_later { bits_keep_order(v, other, count) } else { bits_keep_order(other, v, count) }
}

proof fn bound_is_safe(v: Vector, count: Int, is_above: Bool) {
  spec bound = bits_bound(v, count, is_above)

  require not v.is_zero(), count >= 0
  decreases count

  claim if is_above { angle_bits(v, count) <= bound } else { bound <= angle_bits(v, count) }

  if count > 0 {
    stand_in_is_safe(v.times(v), count - 1, is_above)
    bound_is_safe(stand_in(v.times(v), is_above), count - 1, is_above)
  }
}

// Whether those bounds show that the vector points at this angle.
pub spec fn Vector.is_seen_at(self, angle: Int, gap: Int) -> Bool {
  not @is_zero()
    and angle - gap <= bits_bound(self, 256, false)
    and bits_bound(self, 256, true) <= angle + gap
}

pub proof fn seen_points_at(v: Vector, angle: Int, gap: Int) {
  require v.is_seen_at(angle, gap)
  claim v.points_at(angle, gap)

  bound_is_safe(v, 256, false)
  bound_is_safe(v, 256, true)
}
