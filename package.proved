stet 20270105-b000e3838
source sha384:c0b666eb3cfa5b40d1c8d52e50f6865517d2548b8912842a6a6d4f6bf68c74a03c4fad0880f52d19d8d7950c2811e6a9
with big

version 5
./kernels/arctangent
  (its check supposed facts of unnamed instances)
  acute_is_near
  acute_recipe
  angle_table
  curve
  equal_slopes_round_alike
  is_beside_its_point
  long_angle
  long_angle_is_near
  neighbor_is_near
  of owes ./kernels/quotient.divide_step()
  of_slope
  point_is_near
  point_of
  polynomial_is_near
  recipe
  recipe_ignores_length
  recipe_is_near
  recipe_is_symmetric
  rest_angle
  rest_is_near
  rest_recipe
  same_way_has_same_signs
  shallow_is_near
  slope_recipe
  step_angles
  step_is_near
  table_is_near
  term
  terms
./kernels/bounds
  (its check supposed facts of unnamed instances)
  is_near
  leading_zeros_fit
  pow2_is_power
  product_is_bounded
  square
  square_grows
./kernels/cosine
  (its check supposed facts of unnamed instances)
  cosine_table
  cosines
  curve
  curve_is_near
  curve_is_on_circle
  degree
  degrees_recipe
  degrees_recipe_folds
  degrees_recipe_is_near
  degrees_recipe_is_symmetric
  degrees_recipe_repeats
  degrees_recipe_rises_to_peak
  entries_turn_evenly
  entry
  entry_is_near
  entry_is_on_circle
  exact_point
  exact_point_is_near
  falls_between_steps
  falls_within_step
  in_first_quarter owes ./kernels/cosine.in_first_quarter()
  is_witness
  last_t
  long_recipe
  long_recipe_fits
  long_recipe_is_near
  next_entry_is_near
  next_is_no_more
  of owes ./kernels/cosine.in_first_quarter()
  of never panics owes ./kernels/cosine.in_first_quarter()
  of_degrees owes ./kernels/cosine.in_first_quarter()
  of_degrees never panics owes ./kernels/cosine.in_first_quarter()
  product_grows
  product_is_on_circle
  quarter_is_near
  quarter_never_rises
  quarter_recipe
  quarter_turn
  recipe
  recipe_folds
  recipe_is_near
  recipe_is_symmetric
  recipe_rises_to_peak
  recipes_agree
  series_terms
  sine_recipe
  sine_terms
  square_grows_slowly
  step_in_degrees
  term_loses_little
  terms_are_near
  terms_grow
  versine_recipe
  versine_terms
  witness_is_enough
  witness_unfolds
./kernels/cubic
  (its check supposed facts of unnamed instances)
  Cubic#broken
  Cubic#unmet
  Cubic#where
  Cubic.at
  Cubic.at never panics
  Cubic.exact
  Cubic.recipe
  less_product
  odd_series_loses_little
  product_fits
  product_loses_little
  product_moves_slowly
  recipe_fits
  recipe_moves_slowly
  rounding_loses_little
./kernels/digits
  (its check supposed facts of unnamed instances)
  are_digits
  digit_goes_in_front
  first_digit_leads
  halves_round
  is_read
  is_spelling
  is_too_few
  is_unfinished
  near_decimal_has_enough_places
  next_digit_fits
  odd_count_is_long
  read_fraction
  unfinished_is_too_few
  write_fraction owes ./kernels/digits.write_fraction()
  write_fraction never panics owes ./kernels/digits.write_fraction()
./kernels/exponential
  (its check supposed facts of unnamed instances)
  coefficient
  coefficient_table
  coefficients
  curve
  curve_grows_with_power
  curve_is_moved
  curve_is_near
  errors_are_outgrown
  exact_from
  exact_growth
  exp2 owes ./kernels/exponential.polynomial()
  gain_is_near
  gain_recipe
  grows_at_whole_number
  grows_by_at_least
  grows_by_at_most
  growth_fits
  growth_is_near
  growth_recipe
  height
  is_long_mantissa
  last_rounding_is_near
  last_t
  long_mantissa
  mantissa_fits
  mantissa_grows
  mantissa_is_near
  mantissa_recipe
  moved
  moved_polynomial
  next_is_no_less
  numerators_are_in_order
  place_of_unit
  polynomial owes ./kernels/exponential.polynomial()
  power_is_near
  power_table
  powers
  product_loses_little
  quotient_is_exact
  recipe
  recipe_is_exact
  recipe_is_near
  recipe_never_decreases
  rounding_loses_little
  scaled
  scaling_keeps_near
  step_terms
  unit_power
  unit_power_is_right
./kernels/hypotenuse
  (its check supposed facts of unnamed instances)
  U256.less
  U256.minus
  U256.plus
  U256.value
  first_bits_are_near
  floor owes ./kernels/hypotenuse.scaled_sum() owes ./kernels/hypotenuse.wide_root() owes ./kernels/root.estimate() owes ./kernels/root.first_inverse() owes ./kernels/root.lowered_if_over() owes ./kernels/root.newton_step()
  floor never panics owes ./kernels/hypotenuse.scaled_sum() owes ./kernels/hypotenuse.wide_root() owes ./kernels/root.estimate() owes ./kernels/root.first_inverse() owes ./kernels/root.lowered_if_over() owes ./kernels/root.newton_step()
  is_good_start
  is_root
  part_fits
  root_scales_back
  scaled_sum owes ./kernels/hypotenuse.scaled_sum()
  squared
  step_is_near
  wide_root owes ./kernels/hypotenuse.wide_root() owes ./kernels/root.estimate() owes ./kernels/root.first_inverse() owes ./kernels/root.lowered_if_over() owes ./kernels/root.newton_step()
./kernels/logarithm
  (its check supposed facts of unnamed instances)
  coarse
  coefficient_table
  coefficients
  curve
  curve_is_moved
  curve_is_near
  curve_rises_with_logarithm
  entry_is_near
  exact_from
  exact_sum
  fine
  fraction owes ./kernels/logarithm.fraction()
  fraction_is_near
  fraction_recipe
  is_seen_near
  ln_two_floor
  log2 owes ./kernels/logarithm.fraction()
  moved_polynomial
  only_top_bit
  parts_add_up
  product_loses_little
  recipe
  recipe_is_exact
  recipe_is_near
  reduced
  rise_is_enough
  rise_is_not_too_much
  rises_add_up
  rises_by_enough
  rises_by_no_more
  rounding_loses_little
  step_fits
  step_table
  steps
  sum_fits
  sum_is_near
  sum_recipe
  table_is_near
./kernels/powers
  (its check supposed facts of unnamed instances)
  Ratio.is_at_most
  Ratio.plus
  Ratio.times
  bounds_are_in_order
  ceiling_is_above
  either_side
  exponent_rescales
  is_at_least_exp2
  is_at_most_exp2
  is_seen_at_most
  is_seen_between
  known_powers
  line_stays_below
  log2_ceiling
  lower_bound_loosens
  lower_bounds_multiply
  numerator_loosens
  numerators_add
  one
  order_carries_over
  powers_keep_order
  products_keep_order
  ratio
  root_halves_exponent
  seen_is_at_most
  seen_is_between
  side_rescales
  sides_multiply
  upper_bound_loosens
  upper_bounds_multiply
  whole_exponent
  zero_exponent
./kernels/products
  (its check supposed facts of unnamed instances)
  Product.value
  multiply_add
  multiply_add never panics
  nearest_sum owes ./kernels/products.nearest_sum()
  nearest_sum never panics owes ./kernels/products.nearest_sum()
  product
./kernels/proofs/polynomials
  (its check supposed facts of unnamed instances)
  ceiling
  ceiling_is_above
  is_seen_below
  minus
  minus_subtracts
  plus
  plus_adds
  product
  product_multiplies
  seen_is_below
  shifted
  shifted_moves
  times
  times_multiplies
  value
  weighted_rise
  weighted_rise_is_right
./kernels/quotient
  (its check supposed facts of unnamed instances)
  divide_step owes ./kernels/quotient.divide_step()
  fraction owes ./kernels/quotient.divide_step()
  nearest owes ./kernels/quotient.divide_step() owes ./kernels/quotient.rounded()
  overflow
  rounded owes ./kernels/quotient.rounded()
  shifted_in
./kernels/root
  (its check supposed facts of unnamed instances)
  candidate_is_near
  first_inverse owes ./kernels/root.first_inverse()
  first_root_is_near
  floor owes ./kernels/root.estimate() owes ./kernels/root.first_inverse() owes ./kernels/root.lowered_if_over() owes ./kernels/root.newton_step()
  interpolation_is_near
  inverse_root_table
  inverse_roots
  is_estimate
  is_first_inverse
  is_good_line
  is_refined
  line_is_near
  lowered_if_over owes ./kernels/root.lowered_if_over()
  newton_is_near
  newton_step owes ./kernels/root.newton_step()
  product_error_squares
  residual_is_small
  round_refines
  rounding_moves_little
  scaling_fits
  table_is_good
  weighted
./kernels/rounding
  (its check supposed facts of unnamed instances)
  is_nearest
  nearest_fits
  scaling_keeps_floor
  scaling_keeps_nearest
./kernels/series
  (its check supposed facts of unnamed instances)
  arctangent
  cosine
  divide
  divide_by
  exponential_terms
  ln_ratio
  ln_two
  multiply
  one
  precision
  rounded
  rounded_word
  tau
  whole_quotient
./kernels/turns
  (its check supposed facts of unnamed instances)
  Curve.angle_at
  Curve.is_seen_right
  Curve.point_at
  Vector.is_in_late_quadrant
  Vector.is_no_later
  Vector.is_past_half
  Vector.is_seen_at
  Vector.is_zero
  Vector.mirrored
  Vector.norm
  Vector.points_at
  Vector.slopes_at
  Vector.times
  Vector.turn_to
  angles_add
  are_seen_right
  axis_has_no_digits
  axis_is_at_zero
  bound_is_safe
  carry
  crosses
  cut_step_is_near
  diagonal_is_at_an_eighth
  digits
  digits_add
  digits_bound
  digits_fit
  digits_keep_order
  dots
  first_digits_add
  gap_widens
  grid
  growths
  is_beside_circle
  is_near_cosine
  is_near_cosine_of_degrees
  is_near_cosine_of_ticks
  is_near_heading
  length_is_ignored
  lies_between_seen
  lies_between_slivers
  mirrors_subtract
  near_headings_are_neighbors
  next_sliver_is_near
  product_is_not_zero
  quadrant
  radian
  seen_curve_is_right
  seen_points_at
  seen_step_is_right
  shortened
  sliver
  slivers_add_up
  slope_is_angle
  sloped
  small_turn_adds
  square_shows_quadrant
  squares_keep_order
  stand_in
  stand_in_is_safe
  steps_are_right
  turn_adds
  upward_slope_is_angle
  vector
  whole_turns_add
./sixtyfour
  (its check supposed facts of unnamed instances)
  Fixed.abs
  Fixed.abs never panics
  Fixed.add
  Fixed.add never panics
  Fixed.bits
  Fixed.bits never panics
  Fixed.cos owes ./kernels/cosine.in_first_quarter()
  Fixed.cos never panics owes ./kernels/cosine.in_first_quarter()
  Fixed.cos_degrees owes ./kernels/cosine.in_first_quarter()
  Fixed.cos_degrees never panics owes ./kernels/cosine.in_first_quarter()
  Fixed.div owes ./kernels/quotient.divide_step() owes ./kernels/quotient.rounded()
  Fixed.div never panics owes ./kernels/quotient.divide_step() owes ./kernels/quotient.rounded()
  Fixed.exact
  Fixed.exp2 owes ./kernels/exponential.polynomial()
  Fixed.exp2 never panics owes ./kernels/exponential.polynomial()
  Fixed.floor
  Fixed.floor never panics
  Fixed.from_bits
  Fixed.from_bits never panics
  Fixed.from_int
  Fixed.from_int never panics
  Fixed.from_units
  Fixed.from_units never panics
  Fixed.is_number#meets#FromText
  Fixed.log2 owes ./kernels/logarithm.fraction()
  Fixed.log2 never panics owes ./kernels/logarithm.fraction()
  Fixed.magnitude
  Fixed.misfit#meets#FromText
  Fixed.moved
  Fixed.mul
  Fixed.mul never panics
  Fixed.neg
  Fixed.neg never panics
  Fixed.parse
  Fixed.parse never panics
  Fixed.read#meets#FromText
  Fixed.sin owes ./kernels/cosine.in_first_quarter()
  Fixed.sin never panics owes ./kernels/cosine.in_first_quarter()
  Fixed.sin_degrees owes ./kernels/cosine.in_first_quarter()
  Fixed.sin_degrees never panics owes ./kernels/cosine.in_first_quarter()
  Fixed.sqrt owes ./kernels/root.estimate() owes ./kernels/root.first_inverse() owes ./kernels/root.lowered_if_over() owes ./kernels/root.newton_step()
  Fixed.sqrt never panics owes ./kernels/root.estimate() owes ./kernels/root.first_inverse() owes ./kernels/root.lowered_if_over() owes ./kernels/root.newton_step()
  Fixed.sub
  Fixed.sub never panics
  Fixed.text#meets#Shown owes ./kernels/digits.write_fraction()
  MathError.all
  MathError.name#cells
  MathError.text#meets#Shown
  MathError.word_#cells
  Written.denominator
  Written.is_decimal
  Written.numerator
  constants_have_their_values
  degrees_agree_with_turns
  exact_rotation
  exp2_never_decreases
  exp2_of_a_whole_number_is_exact
  fits
  fits_after_rounding
  front_text
  heading owes ./kernels/quotient.divide_step()
  heading never panics owes ./kernels/quotient.divide_step()
  heading_ignores_length
  heading_mirrors_and_turns
  is_digits
  is_same_angle
  is_same_in_degrees
  is_text_of
  is_within_one
  length owes ./kernels/hypotenuse.scaled_sum() owes ./kernels/hypotenuse.wide_root() owes ./kernels/root.estimate() owes ./kernels/root.first_inverse() owes ./kernels/root.lowered_if_over() owes ./kernels/root.newton_step()
  length never panics owes ./kernels/hypotenuse.scaled_sum() owes ./kernels/hypotenuse.wide_root() owes ./kernels/root.estimate() owes ./kernels/root.first_inverse() owes ./kernels/root.lowered_if_over() owes ./kernels/root.newton_step()
  length.z#default
  length_ignores_order_and_signs
  log2_of_a_power_of_two_is_exact
  max_value
  min_value
  nearest_is_rotation
  negated_if
  numbers_compare_by_value
  one
  parts_are_text
  parts_round_together
  rotate owes ./kernels/cosine.in_first_quarter() owes ./kernels/products.nearest_sum() owes ./sixtyfour.rotate_with()
  rotate never panics owes ./kernels/cosine.in_first_quarter() owes ./kernels/products.nearest_sum() owes ./sixtyfour.rotate_with()
  rotate_degrees owes ./kernels/cosine.in_first_quarter() owes ./kernels/products.nearest_sum() owes ./sixtyfour.rotate_with()
  rotate_degrees never panics owes ./kernels/cosine.in_first_quarter() owes ./kernels/products.nearest_sum() owes ./sixtyfour.rotate_with()
  rotate_with_mirrors
  rotate_with_turns_with_angle
  rotate_with_turns_with_vector
  rotation_in_degrees_agrees
  rotation_mirrors
  rotation_mirrors_in_degrees
  rotation_turns_with_angle
  rotation_turns_with_degrees
  rotation_turns_with_vector
  rotation_turns_with_vector_in_degrees
  rounding_mirrors
  sine_and_cosine_mirror
  sine_and_cosine_mirror_in_degrees
  sine_and_cosine_turn
  sine_and_cosine_turn_in_degrees
  sine_never_decreases
  sine_of_degrees_never_decreases
  tau
  text_has_enough_places
  text_is_shortest owes ./kernels/digits.write_fraction() owes room for claim 425522000077195893
  text_reads_back owes ./kernels/digits.write_fraction() owes room for claim 2739785661943883240
  unit
  whole_turns_change_nothing
  whole_turns_change_nothing_in_degrees
  with_sign
  written
  zero
