// Sines and cosines, of turns and of degrees.
part of sixtyfour

// Returns the sine of this many turns, to within one unit. It never decreases from -0.25 to 0.25.
pub fn Fixed.sin(self) -> Fixed {
  claim never allocates
  claim never frees
  claim never panics
  claim result.units == cosine.recipe(@units - (1 << 62))
  claim -one.units <= result.units <= one.units

  // It's at most 0.8 of a unit from the true sine, which is the cosine of a quarter turn less.
  claim is_near_cosine(result.units, @units - (1 << 62))

  proof cosine.recipe_is_near(@units - (1 << 62))
  Fixed { units: cosine.of(u64.wrap(@units) -% quarter_turn) }
}

// Returns the cosine of this many turns, to within one unit.
pub fn Fixed.cos(self) -> Fixed {
  claim never allocates
  claim never frees
  claim never panics
  claim result.units == cosine.recipe(@units)
  claim -one.units <= result.units <= one.units

  // It's at most 0.8 of a unit from the true cosine.
  claim is_near_cosine(result.units, @units)

  proof cosine.recipe_is_near(@units)
  Fixed { units: cosine.of(u64.wrap(@units)) }
}

// Returns the sine of this many degrees, to within one unit. It never decreases from -90 to 90.
pub fn Fixed.sin_degrees(self) -> Fixed {
  claim never allocates
  claim never frees
  claim never panics
  claim result.units == cosine.degrees_recipe(@units - (90 << 64))
  claim -one.units <= result.units <= one.units

  // It's at most 0.8 of a unit from the true sine, which is the cosine of 90 degrees less.
  claim is_near_cosine_of_degrees(result.units, @units - (90 << 64))

  proof cosine.degrees_recipe_is_near(@units - (90 << 64))

  // Whole turns come off first, so that the least numbers have room to lose 90.
  (whole, fraction) = (@floor() % 360 - 90, u64.wrap(@units))
  proof cosine.degrees_recipe_repeats(whole * (1 << 64) + fraction, @units - (90 << 64))
  Fixed { units: cosine.of_degrees(whole, fraction) }
}

// Returns the cosine of this many degrees, to within one unit.
pub fn Fixed.cos_degrees(self) -> Fixed {
  claim never allocates
  claim never frees
  claim never panics
  claim result.units == cosine.degrees_recipe(@units)
  claim -one.units <= result.units <= one.units

  // It's at most 0.8 of a unit from the true cosine.
  claim is_near_cosine_of_degrees(result.units, @units)

  proof cosine.degrees_recipe_is_near(@units)
  Fixed { units: cosine.of_degrees(@floor(), u64.wrap(@units)) }
}
