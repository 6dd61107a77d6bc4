// The public proofs about headings, lengths and rotations. Each one about a rotation in turns is
// followed by its twin in degrees.
part of sixtyfour

// Two vectors point the same way if their cross product is zero and their dot product is positive.
pub proof fn heading_ignores_length(x: Fixed, y: Fixed, u: Fixed, v: Fixed) {
  require x.units * v.units == y.units * u.units, x.units * u.units + y.units * v.units > 0
  claim heading(x, y) == heading(u, v)

  arctangent.recipe_ignores_length(x.units, y.units, u.units, v.units)
}

pub proof fn heading_mirrors_and_turns(x: Fixed, y: Fixed, minus_y: Fixed) {
  require x != zero or y != zero, minus_y.units == -y.units
  claim is_same_angle(heading(x, minus_y).units, -heading(x, y).units)
  claim is_same_angle(heading(minus_y, x).units, heading(x, y).units + (1 << 62))

  arctangent.recipe_is_symmetric(x.units, y.units)
}

// Swapping, cycling and negating the parts reach every order and every choice of signs.
pub proof fn length_ignores_order_and_signs(x: Fixed, y: Fixed, z: Fixed) {
  claim if length(x, y, z) returns answer {
    length(y, x, z) == answer and length(y, z, x) == answer
  }

  claim if length(x, y, z) returns answer and x != min_value { length(x.neg(), y, z) == answer }
}

// This covers an overflow too, since that's the only way in which either can fail.
pub proof fn rotation_in_degrees_agrees(x: Fixed, y: Fixed, degrees: Fixed, angle: Fixed) {
  require degrees.units == 360 * angle.units
  claim if rotate(x, y, angle) returns answer { rotate_degrees(x, y, degrees) == answer }
  claim if rotate_degrees(x, y, degrees) returns answer { rotate(x, y, angle) == answer }

  degrees_agree_with_turns(degrees, angle)
}

// These six leave out an answer of `min_value`, since its negative doesn't fit.
pub proof fn rotation_mirrors(x: Fixed, y: Fixed, angle: Fixed, minus_y: Fixed, mirrored: Fixed) {
  require minus_y.units == -y.units, is_same_angle(mirrored.units, -angle.units)
  claim if rotate(x, y, angle) returns answer and answer.1 != min_value {
    rotate(x, minus_y, mirrored) == (answer.0, answer.1.neg())
  }

  sine_and_cosine_mirror(angle, mirrored)
  rotate_with_mirrors(x, y, angle.cos(), angle.sin(), minus_y, mirrored.sin())
}

pub proof fn rotation_mirrors_in_degrees(
  x: Fixed,
  y: Fixed,
  degrees: Fixed,
  minus_y: Fixed,
  mirrored: Fixed,
) {
  require minus_y.units == -y.units, is_same_in_degrees(mirrored.units, -degrees.units)
  claim if rotate_degrees(x, y, degrees) returns answer and answer.1 != min_value {
    rotate_degrees(x, minus_y, mirrored) == (answer.0, answer.1.neg())
  }

  sine_and_cosine_mirror_in_degrees(degrees, mirrored)
  (c, s) = (degrees.cos_degrees(), degrees.sin_degrees())
  rotate_with_mirrors(x, y, c, s, minus_y, mirrored.sin_degrees())
}

pub proof fn rotation_turns_with_vector(x: Fixed, y: Fixed, angle: Fixed, minus_y: Fixed) {
  require minus_y.units == -y.units
  claim if rotate(x, y, angle) returns answer and answer.1 != min_value {
    rotate(minus_y, x, angle) == (answer.1.neg(), answer.0)
  }

  rotate_with_turns_with_vector(x, y, angle.cos(), angle.sin(), minus_y)
}

pub proof fn rotation_turns_with_vector_in_degrees(
  x: Fixed,
  y: Fixed,
  degrees: Fixed,
  minus_y: Fixed,
) {
  require minus_y.units == -y.units
  claim if rotate_degrees(x, y, degrees) returns answer and answer.1 != min_value {
    rotate_degrees(minus_y, x, degrees) == (answer.1.neg(), answer.0)
  }

  rotate_with_turns_with_vector(x, y, degrees.cos_degrees(), degrees.sin_degrees(), minus_y)
}

pub proof fn rotation_turns_with_angle(x: Fixed, y: Fixed, angle: Fixed, turned: Fixed) {
  require is_same_angle(turned.units, angle.units + (1 << 62))
  claim if rotate(x, y, angle) returns answer and answer.1 != min_value {
    rotate(x, y, turned) == (answer.1.neg(), answer.0)
  }

  sine_and_cosine_turn(angle, turned)
  rotate_with_turns_with_angle(x, y, angle.cos(), angle.sin(), turned.cos())
}

// The twin of `rotation_turns_with_angle`. Its name breaks the pattern, but importers call it.
pub proof fn rotation_turns_with_degrees(x: Fixed, y: Fixed, degrees: Fixed, turned: Fixed) {
  require is_same_in_degrees(turned.units, degrees.units + (90 << 64))
  claim if rotate_degrees(x, y, degrees) returns answer and answer.1 != min_value {
    rotate_degrees(x, y, turned) == (answer.1.neg(), answer.0)
  }

  sine_and_cosine_turn_in_degrees(degrees, turned)
  (c, s) = (degrees.cos_degrees(), degrees.sin_degrees())
  rotate_with_turns_with_angle(x, y, c, s, turned.cos_degrees())
}
