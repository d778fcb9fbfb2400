// The transverse Mercator projection of the WGS 84 ellipsoid, with its derivatives.
//
// This is Krüger's series to the sixth order, as in Karney, "Transverse Mercator with an accuracy
// of a few nanometers" (2011).
import extra/dual { Dual, Elementary }

pub type Latitude = F64 where -90.0 <= it <= 90.0, "has to be from -90 to 90 degrees"
pub type Longitude = F64 where -360.0 <= it <= 360.0, "has to be from -360 to 360 degrees"
pub type Scale = F64 where it > 0.0, "has to be above 0"

pub data Fix { latitude: Latitude, longitude: Longitude }

pub data Projection {
  central_meridian: Longitude,
  scale: Scale,
  false_easting: F64 = 0.0,
  false_northing: F64 = 0.0,
}

// A position or a step on the grid, in metres.
pub data GridVector { east: F64, north: F64 }

pub fn GridVector.length(self) -> F64 { (@east * @east + @north * @north).sqrt() }

// In radians, clockwise from grid north.
pub fn GridVector.bearing(self) -> F64 { @east.atan2(@north) }

pub spec fn GridVector.is_within(self, limit: F64) -> Bool {
  @east.abs() <= limit and @north.abs() <= limit
}

// How far a point moves on the grid for a step toward true north, and for one toward true east. A
// step is either a radian of latitude or longitude, or a metre.
pub data Jacobian { northward: GridVector, eastward: GridVector }

// At a scale of 1, a radian is less than 2e7 m anywhere on the grid.
pub spec fn Jacobian.is_moderate(self) -> Bool {
  @northward.is_within(1e9) and @eastward.is_within(1e9)
}

// Returns the step on the grid for a small step north and east, in the Jacobian's unit.
pub fn Jacobian.apply(self, north: F64, east: F64) -> GridVector {
  GridVector {
    east: @northward.east * north + @eastward.east * east,
    north: @northward.north * north + @eastward.north * east,
  }
}

pub data ProjectedFix {
  position: GridVector,
  jacobian_per_radian: Jacobian,
  jacobian_per_metre: Jacobian,
}

pub data TooFarFromMeridian {}

pub spec fn ProjectedFix.is_moderate(self) -> Bool {
  @position.is_within(9e14)
    and @jacobian_per_radian.is_moderate()
    and @jacobian_per_metre.is_moderate()
}

// Within this many degrees of arc from the central meridian, the series is good to 0.02 mm. Farther
// out its error grows quickly, and at 90 degrees the projection has no value on a sphere.
pub const max_arc_degrees = 60.0

// Rounding can put a fix that's exactly on the limit just past it. This is about 0.01 mm.
const arc_tolerance_degrees = 1e-10

const equatorial_radius = 6_378_137.0
const flattening = 1.0 / 298.257223563
const eccentricity = (flattening * (2.0 - flattening)).sqrt()
const third_flattening = flattening / (2.0 - flattening)

// The radius of a circle that is as long as a meridian.
const rectifying_radius = equatorial_radius / (1.0 + third_flattening)
  * polynomial([1.0, 1.0 / 4.0, 1.0 / 64.0, 1.0 / 256.0], third_flattening.powi(2))

const kruger_coefficients: [F64; 6] = [
  series(1, [1.0 / 2.0, -2.0 / 3.0, 5.0 / 16.0, 41.0 / 180.0, -127.0 / 288.0, 7891.0 / 37800.0]),
  series(2, [13.0 / 48.0, -3.0 / 5.0, 557.0 / 1440.0, 281.0 / 630.0, -1983433.0 / 1935360.0]),
  series(3, [61.0 / 240.0, -103.0 / 140.0, 15061.0 / 26880.0, 167603.0 / 181440.0]),
  series(4, [49561.0 / 161280.0, -179.0 / 168.0, 6601661.0 / 7257600.0]),
  series(5, [34729.0 / 80640.0, -3418889.0 / 1995840.0]),
  series(6, [212378941.0 / 319334400.0]),
]

// A power series in the third flattening.
fn series(first_power: Int, coefficients: [F64]) -> F64 {
  third_flattening.powi(first_power) * polynomial(coefficients, third_flattening)
}

// The constant term comes first.
fn polynomial(coefficients: [F64], x: F64) -> F64 {
  var value = 0.0
  for coefficient in reverse coefficients { value = value * x + coefficient }
  value
}

// Maps a point, in radians, to a sphere without changing any angle. The result points from the
// centre to it, and has any length. Its parts run toward the central meridian at the equator, the
// east and the north. Unlike the usual formula this takes no tangent, so it holds at the poles.
fn to_conformal_sphere<T: Elementary>(latitude: T, longitude: T) -> (T, T, T) {
  (sin_latitude, cos_latitude) = latitude.sin_cos()
  (sin_longitude, cos_longitude) = longitude.sin_cos()
  shift = eccentricity * (eccentricity * sin_latitude).atanh()
  north = sin_latitude * shift.cosh() - shift.sinh()
  (cos_latitude * cos_longitude, cos_latitude * sin_longitude, north)
}

// Returns the easting and the northing in metres, at a scale of 1. The angles are in radians, and
// the longitude is measured from the central meridian.
fn transverse_mercator<T: Elementary>(latitude: T, longitude: T) -> (T, T) {
  (forward, east, north) = to_conformal_sphere(latitude, longitude)
  from_axis = forward.hypot(north)
  arc_degrees = east.real().abs().atan2(from_axis.real()).to_degrees()
  if arc_degrees > max_arc_degrees + arc_tolerance_degrees { fail TooFarFromMeridian {} }

  // These are the projection of the sphere, and the series corrects them for the ellipsoid.
  across = (east / from_axis).asinh()
  along = north.atan2(forward)
  var easting = across, northing = along
  for index, coefficient in kruger_coefficients {
    multiple = 2.0 * F64(index + 1)
    (sin, cos) = (multiple * along).sin_cos()
    easting += coefficient * cos * (multiple * across).sinh()
    northing += coefficient * sin * (multiple * across).cosh()
  }

  (rectifying_radius * easting, rectifying_radius * northing)
}

// The metres on the ellipsoid in a radian of latitude. The latitude is in radians.
fn meridian_radius(latitude: F64) -> F64 {
  shrink = 1.0 - (eccentricity * latitude.sin()).powi(2)
  equatorial_radius * (1.0 - eccentricity.powi(2)) / (shrink * shrink.sqrt())
}

// The projection keeps angles, so a metre east is a metre north, turned a quarter clockwise. Unlike
// the rate per longitude divided by the parallel's radius, that holds at the poles.
fn per_metre(per_latitude: GridVector, latitude: F64) -> Jacobian {
  radius = meridian_radius(latitude)
  (east, north) = (per_latitude.east / radius, per_latitude.north / radius)
  Jacobian {
    northward: GridVector { east, north },
    eastward: GridVector { east: north, north: -east },
  }
}

// Whether the fix is more than 90 degrees of longitude from the central meridian, the shorter way
// round. As they're typed, the two may be up to two turns apart.
pub fn Projection.is_far_side(self, fix: Fix) -> Bool {
  claim result == every turns in [-720.0, -360.0, 0.0, 360.0, 720.0] {
    (fix.longitude - @central_meridian - turns).abs() > 90.0
  }

  apart = (fix.longitude - @central_meridian).abs()
  90.0 < apart < 270.0 or 450.0 < apart < 630.0
}

pub fn Projection.project(self, fix: Fix) -> ProjectedFix {
  // The prover can't follow the trigonometry.
  tested claim if fix.latitude.abs() >= 30.2 or (fix.longitude - @central_meridian).abs() <= 60.0 {
    succeeds
  }

  tested claim if succeeds
      and @scale <= 50.0
      and @false_easting.abs() <= 1e14
      and @false_northing.abs() <= 1e14 {
    result.is_moderate()
  }

  from_meridian = fix.longitude - @central_meridian
  [latitude, longitude] = Dual.variables([fix.latitude.to_radians(), from_meridian.to_radians()])
  (unscaled_east, unscaled_north) = transverse_mercator(latitude, longitude)
  east = @scale * unscaled_east
  north = @scale * unscaled_north
  per_latitude = GridVector { east: east.d[0], north: north.d[0] }

  // Longitude moves nothing at a pole, but as floats the cosine of 90 degrees isn't quite zero.
  per_longitude = if fix.latitude.abs() == 90.0 {
    GridVector { east: 0.0, north: 0.0 }
  } else {
    GridVector { east: east.d[1], north: north.d[1] }
  }

  ProjectedFix {
    position: GridVector { east: east.v + @false_easting, north: north.v + @false_northing },
    jacobian_per_radian: Jacobian { northward: per_latitude, eastward: per_longitude },
    jacobian_per_metre: per_metre(per_latitude, latitude.v),
  }
}
