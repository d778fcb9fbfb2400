// Checks a latitude-longitude covariance, and finds out whether it's singular.
import math { pi }

pub table Unit | in_radians: F64 {
  degrees      | pi / 180.0
  arcseconds   | pi / 648_000.0
  radians      | 1.0
}

// The entries as the surveyor gave them, in the square of a Unit.
pub data Matrix { lat_lat: F64, lat_lon: F64, lon_lat: F64, lon_lon: F64 }

pub spec fn Matrix.must_be_refused(self) -> Bool {
  @lat_lon != @lon_lat or @lat_lat < 0.0 or @lon_lon < 0.0
}

pub table Invalid   | message: LogLine {
  not_symmetric     | "the covariance isn't symmetric: its second and third entries differ"
  negative_variance | "the covariance has a negative variance"
  indefinite
    | "the covariance has a negative variance along some direction: its correlation is beyond 1 or -1"
}

// The standard deviations are in radians. A singular covariance has a correlation of exactly 1 or
// -1, even if that's because a variance is zero and any correlation would describe it.
pub type Covariance {
  pub readonly latitude_sigma: F64,
  pub readonly longitude_sigma: F64,
  pub readonly correlation: F64,
}
  claim -1.0 <= @correlation <= 1.0

// Rounding a flat covariance to six digits can move its correlation this far, either way.
pub const flat_tolerance = 1e-5

// Reading a singular covariance's decimals as floats, and working out its correlation, can leave
// that up to 3 epsilons short of 1.
const float_tolerance = 4.0 * F64.epsilon()

pub fn Covariance.new(matrix: Matrix, unit: Unit) -> Covariance {
  claim if matrix.must_be_refused() { fails }
  claim if matrix.lat_lat >= 0.0 and matrix.lon_lon >= 0.0 and is_diagonal(matrix) { succeeds }
  claim if succeeds and (matrix.lat_lat == 0.0 or matrix.lon_lon == 0.0) { result.is_singular() }

  if matrix.lat_lon != matrix.lon_lat { fail Invalid.not_symmetric }
  if matrix.lat_lat < 0.0 or matrix.lon_lon < 0.0 { fail Invalid.negative_variance }
  Covariance {
    latitude_sigma: matrix.lat_lat.sqrt() * unit.in_radians,
    longitude_sigma: matrix.lon_lon.sqrt() * unit.in_radians,
    correlation: correlation_of(matrix) else fail Invalid.indefinite,
  }
}

spec fn is_diagonal(matrix: Matrix) -> Bool { matrix.lat_lon == 0.0 and matrix.lon_lat == 0.0 }

pub fn Covariance.is_singular(self) -> Bool { @correlation.abs() == 1.0 }

// Returns none if it's too far beyond 1 or -1 for rounding to explain.
fn correlation_of(matrix: Matrix) -> F64? {
  if matrix.lat_lat == 0.0 or matrix.lon_lon == 0.0 {
    return if matrix.lat_lon == 0.0 { 1.0 } else { none }
  }

  // Multiplying the variances could overflow or underflow, so this divides by each root in turn.
  correlation = matrix.lat_lon / matrix.lat_lat.sqrt() / matrix.lon_lon.sqrt()
  if correlation.abs() < 1.0 - float_tolerance { return correlation }
  if correlation.abs() <= 1.0 + flat_tolerance {
    return if correlation > 0.0 { 1.0 } else { -1.0 }
  }

  none
}
