// Checks a latitude-longitude covariance, and finds out whether it's singular.
import math { pi }
import ./entry { Entry }

// What a covariance measures: changes of latitude and longitude, in radians, or lengths along true
// north and true east, in metres.
pub type Measure = angle | length

// The size is in its measure's radians or metres.
pub table Unit | measure: Measure | size: F64 {
  degrees      | :angle           | pi / 180.0
  arcseconds   | :angle           | pi / 648_000.0
  radians      | :angle           | 1.0
  metres       | :length          | 1.0
}

// The entries as the surveyor gave them, in the square of a Unit.
pub data Matrix { lat_lat: Entry, lat_lon: Entry, lon_lat: Entry, lon_lon: Entry }

// These five sort matrices for the claims. They leave a little room for rounding at each limit.
// They don't share the code's tolerances, so that a slip in one of those breaks a proof.
pub spec fn Matrix.must_be_refused(self) -> Bool {
  @lat_lon != @lon_lat
    or @lat_lat.is_negative
    or @lon_lon.is_negative
    or @has_covariance_without_variance()
    or (@is_in_range() and @lat_lon.magnitude > 1.0000100000009 * @flat_entry())
}

// The factor is 1e-14 past the limit, which is more than rounding can add. So this takes in every
// matrix in range whose typed correlation is exactly 1.00001.
pub spec fn Matrix.is_valid(self) -> Bool {
  @lat_lon == @lon_lat
    and not @has_covariance_without_variance()
    and @is_in_range()
    and @lat_lon.magnitude <= 1.00001000000001 * @flat_entry()
}

// `flat_entry` rounds three times, by up to half an epsilon each. The factor is 1.5 epsilons short
// of 1, so this takes in every matrix in range whose determinant is exactly zero.
pub spec fn Matrix.is_flat(self) -> Bool {
  @is_valid() and @lat_lon.magnitude >= 0.9999999999999997 * @flat_entry()
}

pub spec fn Matrix.is_short_of_flat(self) -> Bool {
  @is_valid() and @lat_lon.magnitude < (1.0 - 1e-14) * @flat_entry()
}

// A variance of 1e10 is far beyond any survey's, in any unit.
pub spec fn Matrix.is_ordinary(self) -> Bool {
  @is_valid() and @lat_lat.magnitude <= 1e10 and @lon_lon.magnitude <= 1e10
}

spec fn Matrix.has_covariance_without_variance(self) -> Bool {
  (@lat_lat.is_zero() or @lon_lon.is_zero()) and not @lat_lon.is_zero()
}

// The size of off-diagonal entry that makes the correlation 1 or -1.
spec fn Matrix.flat_entry(self) -> F64 { @lat_lat.magnitude.sqrt() * @lon_lon.magnitude.sqrt() }

// The prover only follows rounding in numbers of moderate size. The program has no such limit.
spec fn Matrix.is_in_range(self) -> Bool { is_in_range(@lat_lat) and is_in_range(@lon_lon) }

spec fn is_in_range(variance: Entry) -> Bool {
  variance.is_zero() or (not variance.is_negative and 1e-50 <= variance.magnitude <= 1e50)
}

pub table Invalid       | message: LogLine {
  not_symmetric         | "the covariance isn't symmetric: its second and third entries differ"
  negative_variance     | "the covariance has a negative variance"
  indefinite
    | "the covariance has a negative variance along some direction: its correlation is beyond 1 or -1"
  negative_sigma        | "a sigma is negative"
  correlation_too_large | "the correlation is beyond 1.00001 or -1.00001"
}

// The sigmas are in the measure's radians or metres. A singular covariance has a correlation of
// exactly 1 or -1, even if that's because a variance is zero and any correlation would describe it.
pub type Covariance {
  pub readonly measure: Measure,
  pub readonly north_sigma: F64,
  pub readonly east_sigma: F64,
  pub readonly correlation: F64,
}
  claim -1.0 <= @correlation <= 1.0

pub spec fn Covariance.is_moderate(self) -> Bool {
  @north_sigma.abs() <= 1.1e5 and @east_sigma.abs() <= 1.1e5
}

// A correlation from 1 up to this is flat, since rounding a flat covariance to six digits can carry
// it this far. One that's beyond it is refused.
const max_correlation = Entry.read("1.00001") else panic("that's a number")

// Reading a singular covariance's decimals as floats, and working out its correlation, can leave
// that up to 3 epsilons short of 1.
const float_tolerance = 4.0 * F64.epsilon()

// The same rounding can carry a correlation that's typed on the limit just past it. This is far
// more than that takes, and within the 1e-12 that may go either way.
const limit_tolerance = 1e-13

pub fn Covariance.new(matrix: Matrix, unit: Unit) -> Covariance {
  claim if matrix.must_be_refused() { fails }
  claim if is_diagonal(matrix) {
    fails == (matrix.lat_lat.is_negative or matrix.lon_lon.is_negative)
  }

  claim if matrix.is_valid() { succeeds }
  claim if matrix.is_ordinary() { succeeds and result.is_moderate() }
  claim if matrix.is_flat() { succeeds and result.is_singular() }
  claim if matrix.is_short_of_flat() { succeeds and not result.is_singular() }
  claim if succeeds and (matrix.lat_lat.is_zero() or matrix.lon_lon.is_zero()) {
    result.is_singular()
  }

  if matrix.lat_lon != matrix.lon_lat { fail Invalid.not_symmetric }
  if matrix.lat_lat.is_negative or matrix.lon_lon.is_negative { fail Invalid.negative_variance }
  Covariance {
    measure: unit.measure,
    north_sigma: matrix.lat_lat.root() * unit.size,
    east_sigma: matrix.lon_lon.root() * unit.size,
    correlation: correlation_of(matrix) else fail Invalid.indefinite,
  }
}

spec fn is_diagonal(matrix: Matrix) -> Bool {
  matrix.lat_lon.is_zero() and matrix.lon_lat == matrix.lat_lon
}

// The errors as a receiver states them, in metres. With no correlation, they're independent.
pub data Sigmas { north: Entry, east: Entry, correlation: Entry? }

// These two sort sigmas for the claims, and don't share the code's limits.
pub spec fn Sigmas.must_be_refused(self) -> Bool {
  @north.is_negative or @east.is_negative or @typed_correlation().abs() > 1.00001
}

spec fn Sigmas.typed_correlation(self) -> F64 {
  typed = @correlation else return 0.0
  if typed.is_negative { -typed.magnitude } else { typed.magnitude }
}

pub fn Covariance.of_sigmas(sigmas: Sigmas) -> Covariance {
  claim if sigmas.must_be_refused() { fails }
  claim if not sigmas.must_be_refused() and sigmas.typed_correlation().abs() < 1.00001 { succeeds }
  claim if succeeds {
    result.measure == :length
      and result.north_sigma == sigmas.north.magnitude
      and result.east_sigma == sigmas.east.magnitude
  }

  claim if succeeds {
    if sigmas.north.is_zero() or sigmas.east.is_zero() or sigmas.typed_correlation().abs() >= 1.0 {
      result.is_singular()
    } else {
      sigmas.typed_correlation().abs() >= 1.0 - 1e-14
        or result.correlation == sigmas.typed_correlation()
    }
  }

  if sigmas.north.is_negative or sigmas.east.is_negative { fail Invalid.negative_sigma }
  var correlation = 0.0
  if sigmas.correlation is some(typed) {
    if typed.is_beyond(max_correlation) { fail Invalid.correlation_too_large }
    correlation = rounded_correlation(typed.magnitude, typed.is_negative)
  }

  Covariance {
    measure: :length,
    north_sigma: sigmas.north.magnitude,
    east_sigma: sigmas.east.magnitude,
    correlation: if sigmas.north.is_zero() or sigmas.east.is_zero() { 1.0 } else { correlation },
  }
}

pub fn Covariance.is_singular(self) -> Bool { @correlation.abs() == 1.0 }

// Returns none if it's too far beyond 1 or -1 for rounding to explain.
fn correlation_of(matrix: Matrix) -> F64? {
  claim if result is some(correlation) { -1.0 <= correlation <= 1.0 }
  claim if matrix.is_valid() { result is not none }
  claim if matrix.is_flat() { result is some(correlation) and correlation.abs() == 1.0 }
  claim if matrix.is_short_of_flat() { result is some(correlation) and correlation.abs() < 1.0 }

  if matrix.lat_lat.is_zero() or matrix.lon_lon.is_zero() {
    return if matrix.lat_lon.is_zero() { 1.0 } else { none }
  }

  if matrix.lat_lon.is_zero() { return 0.0 }

  // Measuring either direction in a smaller unit doesn't change the correlation.
  (lat_shift, lon_shift) = (matrix.lat_lat.root_shift(), matrix.lon_lon.root_shift())
  lat_lat = matrix.lat_lat.shifted(2 * lat_shift)
  lat_lon = matrix.lat_lon.shifted(lat_shift + lon_shift)
  lon_lon = matrix.lon_lon.shifted(2 * lon_shift)
  prove if matrix.is_in_range() {
    identical(lat_lat, matrix.lat_lat.magnitude)
      and identical(lat_lon, matrix.lat_lon.magnitude)
      and identical(lon_lon, matrix.lon_lon.magnitude)
  }

  // Multiplying the variances could overflow or underflow, so this divides by each root in turn.
  strength = lat_lon / lat_lat.sqrt() / lon_lon.sqrt()
  proof flat_stays_flat(lat_lon, lat_lat.sqrt(), lon_lon.sqrt())
  is_allowed = strength <= max_correlation.magnitude + limit_tolerance
  if is_allowed { rounded_correlation(strength, matrix.lat_lon.is_negative) } else { none }
}

// Gives a correlation its sign, and makes it exactly 1 or -1 if it's that strong but for rounding.
fn rounded_correlation(strength: F64, is_negative: Bool) -> F64 {
  size = if strength.abs() < 1.0 - float_tolerance { strength } else { 1.0 }
  if is_negative { -size } else { size }
}

// The result is at most 4 epsilons short of 1. The prover needs the limits written out.
proof fn flat_stays_flat(entry: F64, x: F64, y: F64) {
  claim if 1e-26 <= x <= 1e26
      and 1e-26 <= y <= 1e26
      and 0.9999999999999997 * (x * y) <= entry <= 1e53 {
    entry / x / y >= 0.9999999999999991
  }
}
