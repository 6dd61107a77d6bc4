// Why the code folds an angle as the recipes do, why they're symmetric, and why the recipe for
// degrees agrees with the one for turns.
part of cosine

// The code folds an angle as the recipe does.
proof fn recipe_folds(fraction: Int, from_peak: Int, angle: Int) {
  spec size = quarter_recipe(angle * 512)

  require 0 <= fraction < 1 << 64, from_peak == min(fraction, (1 << 64) - fraction)
  require angle == min(from_peak, (1 << 63) - from_peak)

  claim recipe(fraction) == if from_peak > 1 << 62 { -size } else { size }
}

proof fn degrees_recipe_folds(units: Int, in_turn: Int, from_peak: Int, angle: Int) {
  spec size = quarter_recipe(angle * 512 / 360)

  require in_turn == units.floor_mod(360 << 64), from_peak == min(in_turn, (360 << 64) - in_turn)
  require angle == min(from_peak, (180 << 64) - from_peak)

  claim degrees_recipe(units) == if from_peak > 90 << 64 { -size } else { size }
}

// The two halves of the fold agree where they meet, so half a turn always negates a cosine.
pub proof fn recipe_is_symmetric(units: Int) {
  claim recipe(-units) == recipe(units)
  claim recipe(units + (1 << 63)) == -recipe(units)

  prove quarter_recipe(1 << 71) == 0
}

pub proof fn degrees_recipe_is_symmetric(units: Int) {
  claim degrees_recipe(-units) == degrees_recipe(units)
  claim degrees_recipe(units + (180 << 64)) == -degrees_recipe(units)

  prove quarter_recipe(1 << 71) == 0
}

pub proof fn degrees_recipe_repeats(a: Int, b: Int) {
  require (a - b).floor_mod(360 << 64) == 0
  claim degrees_recipe(a) == degrees_recipe(b)
}

pub proof fn recipes_agree(units: Int) { claim degrees_recipe(360 * units) == recipe(units) }
