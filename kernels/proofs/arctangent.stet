// Why a heading depends only on direction, and keeps its symmetries.
part of arctangent

proof fn equal_slopes_round_alike(x: Int, y: Int, u: Int, v: Int) {
  require x > 0, u > 0, y >= 0, v >= 0, x * v == y * u
  claim y * (1 << 64) / x == v * (1 << 64) / u
  claim (x < y) == (u < v) and (x == y) == (u == v)

  slope = y * (1 << 64) / x
  prove slope * u <= v * (1 << 64) < (slope + 1) * u
}

proof fn same_way_has_same_signs(x: Int, y: Int, u: Int, v: Int) {
  require x * v == y * u, x * u + y * v > 0
  claim (x < 0) == (u < 0) and (x == 0) == (u == 0)
}

pub proof fn recipe_ignores_length(x: Int, y: Int, u: Int, v: Int) {
  require x * v == y * u, x * u + y * v > 0
  claim recipe(x, y) == recipe(u, v)

  same_way_has_same_signs(x, y, u, v)
  same_way_has_same_signs(y, x, v, u)
  if x != 0 and y != 0 {
    equal_slopes_round_alike(max(x, -x), max(y, -y), max(u, -u), max(v, -v))
    equal_slopes_round_alike(max(y, -y), max(x, -x), max(v, -v), max(u, -u))
  }
}

// The mirrored halves agree where they meet, since the axes and diagonals are exact.
pub proof fn recipe_is_symmetric(x: Int, y: Int) {
  require x != 0 or y != 0
  claim (recipe(x, -y) + recipe(x, y)).floor_mod(1 << 64) == 0
  claim (recipe(-y, x) - recipe(x, y)).floor_mod(1 << 64) == 1 << 62

  prove slope_recipe(0) == 0
}
