// The public proofs about sines and cosines. Each one in turns is followed by its twin in degrees.
part of sixtyfour

// Whether two counts of units are the same angle, give or take whole turns.
spec fn is_same_angle(a: Int, b: Int) -> Bool { (a - b).floor_mod(1 << 64) == 0 }

// Whether two counts of units of a degree are the same angle, give or take whole turns.
spec fn is_same_in_degrees(a: Int, b: Int) -> Bool { (a - b).floor_mod(360 << 64) == 0 }

pub proof fn degrees_agree_with_turns(degrees: Fixed, angle: Fixed) {
  require degrees.units == 360 * angle.units
  claim degrees.sin_degrees() == angle.sin() and degrees.cos_degrees() == angle.cos()

  // One step is for the cosine, and the other for the sine.
  cosine.recipes_agree(angle.units)
  cosine.recipes_agree(angle.units - (1 << 62))
}

pub proof fn sine_never_decreases(a: Fixed, b: Fixed) {
  require -(1 << 62) <= a.units <= b.units <= 1 << 62
  claim a.sin() <= b.sin()

  cosine.recipe_rises_to_peak(a.units - (1 << 62), b.units - (1 << 62))
}

// The twin of `sine_never_decreases`. Its name breaks the pattern, but importers call it.
pub proof fn sine_of_degrees_never_decreases(a: Fixed, b: Fixed) {
  require -(90 << 64) <= a.units <= b.units <= 90 << 64
  claim a.sin_degrees() <= b.sin_degrees()

  cosine.degrees_recipe_rises_to_peak(a.units - (90 << 64), b.units - (90 << 64))
}

pub proof fn whole_turns_change_nothing(a: Fixed, b: Fixed) {
  require is_same_angle(a.units, b.units)
  claim a.sin() == b.sin() and a.cos() == b.cos()
}

pub proof fn whole_turns_change_nothing_in_degrees(a: Fixed, b: Fixed) {
  require is_same_in_degrees(a.units, b.units)
  claim a.sin_degrees() == b.sin_degrees() and a.cos_degrees() == b.cos_degrees()
}

pub proof fn sine_and_cosine_mirror(angle: Fixed, mirrored: Fixed) {
  require is_same_angle(mirrored.units, -angle.units)
  claim mirrored.sin().units == -angle.sin().units and mirrored.cos() == angle.cos()

  cosine.recipe_is_symmetric(angle.units)
  cosine.recipe_is_symmetric(angle.units - (1 << 62))
  cosine.recipe_is_symmetric(angle.units + (1 << 62))
}

pub proof fn sine_and_cosine_mirror_in_degrees(degrees: Fixed, mirrored: Fixed) {
  require is_same_in_degrees(mirrored.units, -degrees.units)
  claim mirrored.sin_degrees().units == -degrees.sin_degrees().units
  claim mirrored.cos_degrees() == degrees.cos_degrees()

  cosine.degrees_recipe_repeats(mirrored.units, -degrees.units)
  cosine.degrees_recipe_repeats(mirrored.units - (90 << 64), -degrees.units - (90 << 64))
  cosine.degrees_recipe_is_symmetric(degrees.units + (90 << 64))
}

pub proof fn sine_and_cosine_turn(angle: Fixed, turned: Fixed) {
  require is_same_angle(turned.units, angle.units + (1 << 62))
  claim turned.sin() == angle.cos() and turned.cos().units == -angle.sin().units

  cosine.recipe_is_symmetric(angle.units - (1 << 62))
}

pub proof fn sine_and_cosine_turn_in_degrees(degrees: Fixed, turned: Fixed) {
  require is_same_in_degrees(turned.units, degrees.units + (90 << 64))
  claim turned.sin_degrees() == degrees.cos_degrees()
  claim turned.cos_degrees().units == -degrees.sin_degrees().units

  cosine.degrees_recipe_repeats(turned.units, degrees.units + (90 << 64))
  cosine.degrees_recipe_repeats(turned.units - (90 << 64), degrees.units)
  cosine.degrees_recipe_is_symmetric(degrees.units - (90 << 64))
}
