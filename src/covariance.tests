import ./matrices { matrix_of }

fn symmetric(lat_lat: F64, lat_lon: F64, lon_lon: F64) -> Covariance {
  Covariance(matrix_of(lat_lat, lat_lon, lat_lon, lon_lon), :radians)
}

test "a covariance is two standard deviations and a correlation" {
  expect symmetric(4.0, -3.0, 9.0)
    == Covariance { measure: :angle, north_sigma: 2.0, east_sigma: 3.0, correlation: -0.5 }
}

test "a degree is 3,600 arcseconds" {
  matrix = matrix_of(1.0, 0.0, 0.0, 3600.0 * 3600.0)
  expect Covariance(matrix, :degrees).north_sigma.is_near(0.017453292519943295, 1e-17)
  expect Covariance(matrix, :arcseconds).east_sigma.is_near(0.017453292519943295, 1e-17)
}

test "the smallest asymmetry is refused" {
  matrix = matrix_of(1.0, 0.5, 0.5.nextafter(1.0), 1.0)
  expect Covariance(matrix, :degrees) fails :not_symmetric
}

test "a negative variance is refused, however small" {
  expect symmetric(-1e-300, 0.0, 1.0) fails :negative_variance
  expect symmetric(1.0, 0.0, -1e-300) fails :negative_variance
  expect symmetric(-1.0, 0.0, -1.0) fails :negative_variance
}

test "a negative variance along a slanted direction is refused" {
  expect symmetric(1.0, each(2.0, -2.0, 1.00002, 1e308), 1.0) fails :indefinite
  expect symmetric(0.0, 1e-300, 1.0) fails :indefinite
  expect symmetric(1e-300, 1e300, 1e300) fails :indefinite
}

test "a variance of zero is singular" {
  expect symmetric(each(0.0, -0.0), 0.0, each(0.0, 1.0)).is_singular()
  expect symmetric(1.0, 0.0, 0.0).is_singular()
}

test "a correlation just short of 1 isn't singular" {
  expect not symmetric(1.0, 1.0 - 1e-14, 1.0).is_singular()
}

test "a flat covariance that was rounded past flat is singular" {
  expect symmetric(1.0, -1.41422, 2.0).correlation == -1.0
}

type Exponent = Int where -140 <= it <= 140

test "what's singular as it's typed is singular as floats" (
  x: i16,
  y: i16,
  x_exponent: Exponent,
  y_exponent: Exponent,
) {
  covariance = symmetric(
    F64.from_decimal(Int(x) * x, 2 * x_exponent),
    F64.from_decimal(Int(x) * y, x_exponent + y_exponent),
    F64.from_decimal(Int(y) * y, 2 * y_exponent),
  )
  expect covariance.is_singular()
}

// The proofs stop at variances of 1e-50 and 1e50. The scale here goes from 2^-1000 to 2^1000.
type HalfExponent = Int where -500 <= it <= 500

test "the correlation doesn't depend on how large the variances are" (
  lat_exponent: HalfExponent,
  lon_exponent: HalfExponent,
) {
  north_sigma = 2.0.powi(lat_exponent)
  east_sigma = 2.0.powi(lon_exponent)
  (lat_lat, lon_lon) = (north_sigma * north_sigma, east_sigma * east_sigma)
  flat_entry = north_sigma * east_sigma
  for (given, correlation) in [(0.3, 0.3), (-0.999, -0.999), (1.0, 1.0), (-1.000009, -1.0)] {
    expect symmetric(lat_lat, given * flat_entry, lon_lon)
      == Covariance { measure: :angle, north_sigma, east_sigma, correlation }
  }

  expect symmetric(lat_lat, 1.000011 * flat_entry, lon_lon) fails :indefinite
}

fn stated(north: Str, east: Str, correlation: Str? = none) -> Covariance {
  Covariance.of_sigmas(Sigmas {
    north: Entry.read(north) else panic("a sigma is a number"),
    east: Entry.read(east) else panic("a sigma is a number"),
    correlation: if correlation is some(text) { Entry.read(text) } else { none },
  })
}

test "sigmas are the covariance that they stand for, in metres" {
  expect stated("2", "3", "-0.5") == Covariance(matrix_of(4.0, -3.0, -3.0, 9.0), :metres)
  expect stated("2", "3") == Covariance(matrix_of(4.0, 0.0, 0.0, 9.0), :metres)
}

test "a negative sigma is refused, however small" {
  negative = each("-0.03", "-1e-999")
  expect stated(negative, "1") fails :negative_sigma
  expect stated("0", negative) fails :negative_sigma
}

test "a correlation from 1 up to 1.00001 is flat, and the least bit more is refused" {
  (sign, flat) = each(("", 1.0), ("-", -1.0))
  for size in ["0.9999999999999999", "1", "1.0000099999999999999999", "1.00001", "100001.0e-5"] {
    expect stated("2", "3", "{sign}{size}").correlation == flat
  }

  for size in ["1.0000100000000000000001", "1.000011", "10.0001", "1e308"] {
    expect stated("2", "3", "{sign}{size}") fails :correlation_too_large
    expect stated("0", "3", "{sign}{size}") fails :correlation_too_large
  }

  expect not stated("2", "3", "{sign}0.99999999999999").is_singular()
}

test "a sigma of zero is flat whatever the correlation is, and a tiny one isn't" {
  expect stated(each("0", "-0.0"), "1", each("0", "-0.5")).is_singular()
  expect stated("1", "0").is_singular()
  expect not stated("1", "1e-999").is_singular()
}

// The variances go from far below the smallest float to near the largest.
type SigmaExponent = Int where -600 <= it <= 148

test "a matrix on the limit is flat at any size, and one that's 1e-12 beyond it is refused" (
  sigmas: (u16, u16),
  north_exponent: SigmaExponent,
  east_exponent: SigmaExponent,
) {
  (sign, flat) = each(("", 1.0), ("-", -1.0))
  (north, east) = (i128(sigmas.0) + 1, i128(sigmas.1) + 1)
  for trillionths in [1_000_010_000_000, 1_000_010_000_001] {
    between = "{sign}{north * east * trillionths}e{north_exponent + east_exponent - 12}"
    [lat_lat, lat_lon, lon_lon] = [
      "{north * north}e{2 * north_exponent}",
      between,
      "{east * east}e{2 * east_exponent}",
    ].filter_map(text => Entry.read(text)) else panic("they're numbers")
    matrix = Matrix { lat_lat, lat_lon, lon_lat: lat_lon, lon_lon }
    if trillionths == 1_000_010_000_000 {
      expect Covariance(matrix, :metres).correlation == flat
    } else {
      expect Covariance(matrix, :metres) fails :indefinite
    }
  }
}
