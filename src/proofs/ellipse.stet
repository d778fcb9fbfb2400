// Lemmas on the product of an ellipse's semi-axes, on the sum of their squares, and on rounding.
part of ellipse

// The area of the parallelogram with these sides.
spec fn area(u: GridVector, v: GridVector) -> F64 { (u.east * v.north - u.north * v.east).abs() }

// What the semi-axes multiply to, for an error with these two independent parts.
spec fn axes_product(first: GridVector, second: GridVector) -> F64 {
  clockwise =
    GridVector { east: first.east - second.north, north: first.north + second.east }.length()
  counterclockwise =
    GridVector { east: first.east + second.north, north: first.north - second.east }.length()
  (clockwise + counterclockwise) / 2.0 * ((clockwise - counterclockwise).abs() / 2.0)
}

// The product is the area that the two parts span. The correlation only shears the first part along
// the second, which doesn't change that area.
proof fn axes_multiply(covariance: Covariance, jacobian: Jacobian) {
  require is_survey_sized(covariance, jacobian)

  correlation = covariance.correlation
  independent = ((1.0 - correlation) * (1.0 + correlation)).sqrt()
  first = jacobian.apply(covariance.north_sigma, covariance.east_sigma * correlation)
  second = jacobian.apply(0.0, covariance.east_sigma * independent)
  claim axes_product(first, second).is_near(projected_determinant_root(covariance, jacobian), 2e-9)

  if is_sized_in_radians(covariance, jacobian) {
    shear_keeps_area_in_radians(covariance, jacobian, independent)
  } else {
    shear_keeps_area_in_metres(covariance, jacobian, independent)
  }

  product_is_area(first, second)
  errors_add_up(
    axes_product(first, second),
    area(first, second),
    projected_determinant_root(covariance, jacobian),
  )
}

proof fn product_is_area(first: GridVector, second: GridVector) {
  require first.is_within(401.0), second.is_within(203.0)
  claim axes_product(first, second).is_near(area(first, second), 1e-9)
  claim 0.0 <= area(first, second) <= 1e6
}

spec fn keeps_area(covariance: Covariance, jacobian: Jacobian, independent: F64) -> Bool {
  first = jacobian.apply(covariance.north_sigma, covariance.east_sigma * covariance.correlation)
  second = jacobian.apply(0.0, covariance.east_sigma * independent)
  steps = sigma_steps(covariance, jacobian)
  first.is_within(401.0)
    and second.is_within(203.0)
    and area(first, second)
      .is_near((steps.0 * steps.3 - steps.1 * steps.2).abs() * independent, 5e-10)
}

proof fn shear_keeps_area_in_radians(covariance: Covariance, jacobian: Jacobian, independent: F64) {
  require is_sized_in_radians(covariance, jacobian), 0.0 <= independent <= 1.01
  claim keeps_area(covariance, jacobian, independent)
}

proof fn shear_keeps_area_in_metres(covariance: Covariance, jacobian: Jacobian, independent: F64) {
  require is_sized_in_metres(covariance, jacobian), 0.0 <= independent <= 1.01
  claim keeps_area(covariance, jacobian, independent)
}

proof fn errors_add_up(x: F64, y: F64, z: F64) {
  require 0.0 <= y <= 1e6, x.is_near(y, 1e-9), y.is_near(z, 5e-10)
  claim x.is_near(z, 2e-9)
}

// What the squares of the semi-axes add up to.
spec fn axes_squares(covariance: Covariance, jacobian: Jacobian) -> F64 {
  correlation = covariance.correlation
  independent = ((1.0 - correlation) * (1.0 + correlation)).sqrt()
  first = jacobian.apply(covariance.north_sigma, covariance.east_sigma * correlation)
  second = jacobian.apply(0.0, covariance.east_sigma * independent)
  clockwise =
    GridVector { east: first.east - second.north, north: first.north + second.east }.length()
  counterclockwise =
    GridVector { east: first.east + second.north, north: first.north - second.east }.length()
  major = (clockwise + counterclockwise) / 2.0
  minor = (clockwise - counterclockwise).abs() / 2.0
  major * major + minor * minor
}

proof fn squares_add_up_in_radians(covariance: Covariance, jacobian: Jacobian) {
  require is_sized_in_radians(covariance, jacobian)
  claim axes_squares(covariance, jacobian).is_near(projected_trace(covariance, jacobian), 2e-9)
}

proof fn squares_add_up_in_metres(covariance: Covariance, jacobian: Jacobian) {
  require is_sized_in_metres(covariance, jacobian)
  claim axes_squares(covariance, jacobian).is_near(projected_trace(covariance, jacobian), 2e-9)
}

proof fn rounding_keeps_order(shorter: F64, longer: F64) {
  claim if to_metres(longer) is not none { longer.is_finite() }
  claim if 0.0 <= shorter <= longer
      and to_metres(shorter) is some(a)
      and to_metres(longer) is some(b) {
    0 <= a <= b
  }

  prove if 0.0 <= shorter <= longer { 0.0 <= shorter * 1e4 <= longer * 1e4 }

  whole_numbers_keep_order(shorter * 1e4, longer * 1e4)
}

proof fn plan_rounding_keeps_order(shorter: F64, longer: F64) {
  require 0.0 <= shorter <= longer <= 1e15
  claim 0 <= to_plan_millimetres(shorter) <= to_plan_millimetres(longer)

  factor = sigmas_at_95_percent * 1e3
  prove 0.0 <= shorter * factor <= longer * factor
  whole_numbers_keep_order(shorter * factor, longer * factor)
}

proof fn whole_numbers_keep_order(x: F64, y: F64) {
  claim if 0.0 <= x <= y and x.round().to_int() is some(a) and y.round().to_int() is some(b) {
    0 <= a <= b
  }
}
