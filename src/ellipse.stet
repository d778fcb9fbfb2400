// Carries a covariance through the projection's Jacobian, to an error ellipse on the grid.
part proofs/ellipse

import ./covariance { Covariance }
import ./projection { GridVector, Jacobian }

pub type Metres = Decimal(4)
pub type Degrees = Decimal(2)
pub type WholeDegrees = Decimal(0)
pub type Flatness = not_flat | nearly_flat | flat

// An ellipse's three numbers. They're already rounded, so the rules below hold for what's printed.
// The orientation is the major axis's, clockwise from grid north.
pub type Rounded<Length: Number, Angle: Decimal> {
  pub readonly semi_major: Length,
  pub readonly semi_minor: Length,
  pub readonly orientation: Angle,
}
  claim 0 <= @semi_minor <= @semi_major
  claim if @semi_minor == @semi_major { @orientation == 0 }

// The standard ellipse, of one sigma, and the same as a plan states it: at 95%, in millimetres.
pub type Ellipse {
  pub readonly one_sigma: Rounded<Metres, Degrees>,
  pub readonly plan: Rounded<Int, WholeDegrees>,
  pub readonly flatness: Flatness,
}
  claim 0 <= @one_sigma.orientation < 180
  claim 0 <= @plan.orientation < 180

pub data TooLarge {}

// An ellipse is close to flat if its variance across is less than this much of its variance along.
const nearly_flat_variance_ratio = 1e-5

// In metres. Squaring a much shorter length underflows, so the ellipse's shape can't be told.
const shortest_axis = 1e-150

// An ellipse of this many sigmas holds 95% of the errors.
const sigmas_at_95_percent = (-2.0 * F64.ln(0.05)).sqrt()

// These limits are the claims', and far beyond any survey. Much that's larger gets an ellipse too.
pub spec fn is_moderate(covariance: Covariance, jacobian: Jacobian) -> Bool {
  covariance.is_moderate() and jacobian.is_moderate()
}

spec fn is_rounded(rounded: Metres, length: F64) -> Bool {
  F64(rounded.units).is_near(length * 1e4, 0.501)
}

// This has its own figure for the root of -2 ln 0.05, to catch a slip in the code's.
spec fn is_at_95_percent(millimetres: Int, length: F64) -> Bool {
  F64(millimetres).is_near(length * 2447.7468306808165, 0.501)
}

// The limits leave room for rounding on either side of 1 to 316, in an ellipse of a micron or more.
spec fn tells_shape(axes: Axes, is_nearly_flat: Bool) -> Bool {
  axes.semi_major < 1e-6
    or if is_nearly_flat {
      axes.semi_minor < 0.0032 * axes.semi_major
    } else {
      axes.semi_minor > 0.0031 * axes.semi_major
    }
}

pub fn propagate(covariance: Covariance, jacobian: Jacobian) -> Ellipse {
  claim if is_moderate(covariance, jacobian) { succeeds }
  claim if succeeds { (result.flatness == :flat) == covariance.is_singular() }
  claim if succeeds and covariance.is_singular() {
    result.one_sigma.semi_minor == 0 and result.plan.semi_minor == 0
  }

  // Rounding moves an axis by no more than half of its last digit.
  claim if succeeds and is_survey_sized(covariance, jacobian) {
    exact = principal_axes(covariance, jacobian)
    is_rounded(result.one_sigma.semi_major, exact.semi_major)
      and (covariance.is_singular() or is_rounded(result.one_sigma.semi_minor, exact.semi_minor))
  }

  // A plan's axes are within half a millimetre of the 95% ellipse's, so they're only rounded once.
  claim if succeeds and is_survey_sized(covariance, jacobian) {
    exact = principal_axes(covariance, jacobian)
    is_at_95_percent(result.plan.semi_major, exact.semi_major)
      and (covariance.is_singular() or is_at_95_percent(result.plan.semi_minor, exact.semi_minor))
  }

  // A thin ellipse never goes unremarked, and a wider one is never called close to flat.
  claim if succeeds and is_survey_sized(covariance, jacobian) and not covariance.is_singular() {
    tells_shape(principal_axes(covariance, jacobian), result.flatness == :nearly_flat)
  }

  // The prover can't follow `atan2`, so that a direction is always finite is left to a test.
  claim never panics except [to_orientation]

  axes = principal_axes(covariance, jacobian)
  semi_major = to_metres(axes.semi_major) else fail TooLarge {}
  semi_minor = to_metres(axes.semi_minor) else fail TooLarge {}
  proof rounding_keeps_order(axes.semi_minor, axes.semi_major)

  proof plan_rounding_keeps_order(axes.semi_minor, axes.semi_major)
  plan_major = to_plan_millimetres(axes.semi_major)
  plan_minor = to_plan_millimetres(axes.semi_minor)

  flatness: Flatness = if covariance.is_singular() {
    :flat
  } else if axes.is_nearly_flat() {
    :nearly_flat
  } else {
    :not_flat
  }

  Ellipse {
    one_sigma: Rounded(semi_major, semi_minor, axes.direction, flatness),
    plan: Rounded(plan_major, plan_minor, axes.direction, flatness),
    flatness,
  }
}

// Takes axes that are already rounded. A flat ellipse loses its width first, so that whether it's a
// circle is judged on the axes as they're printed.
fn Rounded.new(
  semi_major: Length,
  width: Length,
  direction: F64,
  flatness: Flatness,
) -> Rounded<Length, Angle> {
  proved require 0 <= width <= semi_major

  semi_minor: Length = if flatness == :flat { 0 } else { width }

  // A circle has no major axis, and its direction would only be noise.
  orientation: Angle = if semi_minor == semi_major { 0 } else { to_orientation<Angle>(direction) }
  Rounded { semi_major, semi_minor, orientation }
}

// An ellipse before it's rounded. The direction is in radians, clockwise from grid north.
data Axes { semi_major: F64, semi_minor: F64, direction: F64 }

// A sigma of up to 2 arcseconds, or of up to 60 m, at a scale near 1. The prover can only bound the
// rounding in the axes by a fixed amount, so it needs a limit.
spec fn is_survey_sized(covariance: Covariance, jacobian: Jacobian) -> Bool {
  is_sized_in_radians(covariance, jacobian) or is_sized_in_metres(covariance, jacobian)
}

// The prover follows rounding through one range of sizes at a time.
spec fn is_sized_in_radians(covariance: Covariance, jacobian: Jacobian) -> Bool {
  is_within(covariance, 1e-5, jacobian, 2e7)
}

spec fn is_sized_in_metres(covariance: Covariance, jacobian: Jacobian) -> Bool {
  is_within(covariance, 60.0, jacobian, 3.0)
}

spec fn is_within(covariance: Covariance, sigma: F64, jacobian: Jacobian, rate: F64) -> Bool {
  covariance.north_sigma.abs() <= sigma
    and covariance.east_sigma.abs() <= sigma
    and jacobian.northward.is_within(rate)
    and jacobian.eastward.is_within(rate)
}

// The squares of the semi-axes are the eigenvalues of the projected covariance, J C Jᵀ. So they add
// up to its trace, and the semi-axes multiply to the root of its determinant.
spec fn projected_trace(covariance: Covariance, jacobian: Jacobian) -> F64 {
  (a, b, c, d) = sigma_steps(covariance, jacobian)
  a * a + b * b + c * c + d * d + 2.0 * covariance.correlation * (a * c + b * d)
}

spec fn projected_determinant_root(covariance: Covariance, jacobian: Jacobian) -> F64 {
  (a, b, c, d) = sigma_steps(covariance, jacobian)
  (a * d - b * c).abs() * ((1.0 - covariance.correlation) * (1.0 + covariance.correlation)).sqrt()
}

// How far east and north on the grid the north sigma moves the fix, and then the east sigma.
spec fn sigma_steps(covariance: Covariance, jacobian: Jacobian) -> (F64, F64, F64, F64) {
  (
    jacobian.northward.east * covariance.north_sigma,
    jacobian.northward.north * covariance.north_sigma,
    jacobian.eastward.east * covariance.east_sigma,
    jacobian.eastward.north * covariance.east_sigma,
  )
}

// The covariance's Cholesky factor splits the error into two independent parts, which the Jacobian
// takes to the grid. The ellipse is then `first * cos t + second * sin t`, which is the sum of two
// circles that turn in opposite directions. It's longest where they line up, and shortest where
// they oppose.
//
// Taking the eigenvalues of the projected covariance would square every length, and lose half the
// digits of a thin ellipse's minor axis.
fn principal_axes(covariance: Covariance, jacobian: Jacobian) -> Axes {
  claim if result.semi_major.is_finite() { 0.0 <= result.semi_minor <= result.semi_major }
  claim if is_moderate(covariance, jacobian) { result.semi_major <= 9e14 }
  claim if is_survey_sized(covariance, jacobian) { result.semi_major <= 1e8 }
  claim if is_survey_sized(covariance, jacobian) {
    (result.semi_major * result.semi_major + result.semi_minor * result.semi_minor).is_near(
      projected_trace(covariance, jacobian),
      2e-9,
    )
  } by {
    if is_sized_in_radians(covariance, jacobian) {
      squares_add_up_in_radians(covariance, jacobian)
    } else {
      squares_add_up_in_metres(covariance, jacobian)
    }
  }

  claim if is_survey_sized(covariance, jacobian) {
    (result.semi_major * result.semi_minor).is_near(
      projected_determinant_root(covariance, jacobian),
      2e-9,
    )
  } by {
    axes_multiply(covariance, jacobian)
  }

  correlation = covariance.correlation
  independent = ((1.0 - correlation) * (1.0 + correlation)).sqrt()
  first = jacobian.apply(covariance.north_sigma, covariance.east_sigma * correlation)
  second = jacobian.apply(0.0, covariance.east_sigma * independent)

  clockwise = GridVector { east: first.east - second.north, north: first.north + second.east }
  counterclockwise = GridVector {
    east: first.east + second.north,
    north: first.north - second.east,
  }

  Axes {
    semi_major: (clockwise.length() + counterclockwise.length()) / 2.0,
    semi_minor: (clockwise.length() - counterclockwise.length()).abs() / 2.0,
    direction: (clockwise.bearing() + counterclockwise.bearing()) / 2.0,
  }
}

// Returns none if the length isn't finite, or is too large to be a Metres.
pub fn to_metres(length: F64) -> Metres? {
  claim if length.abs() <= 9e14 { result is not none }
  claim if result is some(rounded) and length.abs() <= 1e8 { is_rounded(rounded, length) }

  Metres.units(try (length * 1e4).round().to_int())
}

// Takes an axis of one sigma, in metres.
fn to_plan_millimetres(length: F64) -> Int {
  proved require 0.0 <= length <= 1e15
  claim never panics
  claim if length.abs() <= 1e8 { is_at_95_percent(result, length) }

  (length * (sigmas_at_95_percent * 1e3)).round().to_int()
    else panic("an axis that fits in tenths of a millimetre fits in millimetres at 95%")
}

// It rounds to the type's last place before it wraps, so that 179.999 degrees is 0 and not 180.
fn to_orientation<Angle: Decimal>(direction: F64) -> Angle {
  steps_per_degree = 10.pow(Angle.places)
  steps = (direction.to_degrees() * F64(steps_per_degree)).round().to_int()
    else panic("an ellipse with finite axes has a direction")
  Angle.units(steps.floor_mod(180 * steps_per_degree))
}

fn Axes.is_nearly_flat(self) -> Bool {
  claim if 0.0 <= @semi_minor <= @semi_major <= 1e8 { tells_shape(self, result) }

  @semi_minor < max(nearly_flat_variance_ratio.sqrt() * @semi_major, shortest_axis)
}
