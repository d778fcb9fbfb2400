import ./matrices { matrix_of }

// A radian of latitude is a metre north, and a radian of longitude is a metre east.
const identity = Jacobian {
  northward: GridVector { east: 0.0, north: 1.0 },
  eastward: GridVector { east: 1.0, north: 0.0 },
}

fn ellipse_of(lat_lat: F64, lat_lon: F64, lon_lon: F64, jacobian: Jacobian = identity) -> Ellipse {
  matrix = matrix_of(lat_lat, lat_lon, lat_lon, lon_lon)
  propagate(Covariance(matrix, :radians), jacobian)
}

fn summary(lat_lat: F64, lat_lon: F64, lon_lon: F64) -> Text {
  ellipse = ellipse_of(lat_lat, lat_lon, lon_lon)
  numbers = ellipse.one_sigma
  "{numbers.semi_major} {numbers.semi_minor} {numbers.orientation} {ellipse.flatness.name}"
}

test "the orientation is clockwise from north" {
  expect summary(9.0, 0.0, 4.0) == "3.0000 2.0000 0.00 not_flat"
  expect summary(5.0, 4.0, 5.0) == "3.0000 1.0000 45.00 not_flat"
  expect summary(4.0, 0.0, 9.0) == "3.0000 2.0000 90.00 not_flat"
  expect summary(5.0, -4.0, 5.0) == "3.0000 1.0000 135.00 not_flat"
}

test "an orientation that would round to 180 is 0" {
  expect summary(9.0, -1e-3, 4.0) == "3.0000 2.0000 179.99 not_flat"
  expect summary(9.0, each(-1e-4, -1e-300, -0.0), 4.0) == "3.0000 2.0000 0.00 not_flat"
}

test "a circle's orientation is 0" {
  expect summary(1.0, each(0.0, 1e-9, -1e-9), 1.0) == "1.0000 1.0000 0.00 not_flat"
}

test "a singular covariance gives a line, or a point" {
  expect summary(0.0, 0.0, 4.0) == "2.0000 0.0000 90.00 flat"
  expect summary(4.0, 0.0, 0.0) == "2.0000 0.0000 0.00 flat"
  expect summary(0.09, 0.12, 0.16) == "0.5000 0.0000 53.13 flat"
  expect summary(9e20, -12e20, 16e20) == "50000000000.0000 0.0000 126.87 flat"
  expect summary(0.0, 0.0, 0.0) == "0.0000 0.0000 0.00 flat"
}

test "a nearly flat covariance keeps its minor axis" {
  expect summary(1.0, 0.0, 1.1e-5) == "1.0000 0.0033 0.00 not_flat"
  expect summary(1.0, 0.0, 0.9e-5) == "1.0000 0.0030 0.00 nearly_flat"
  expect summary(1.0, 0.99999, 1.0) == "1.4142 0.0032 45.00 nearly_flat"
  expect summary(1e18, 0.0, 1.0) == "1000000000.0000 1.0000 0.00 nearly_flat"
}

test "an ellipse that's too large to write down is refused" {
  expect summary(8.1e29, 0.0, 0.0) == "900000000000000.0000 0.0000 0.00 flat"
  expect ellipse_of(each(1e30, F64.max_value()), 0.0, 1.0) fails TooLarge {}
}

fn plan_summary(lat_lat: F64, lat_lon: F64, lon_lon: F64) -> Text {
  ellipse = ellipse_of(lat_lat, lat_lon, lon_lon)
  plan = ellipse.plan
  "{plan.semi_major} {plan.semi_minor} {plan.orientation} {ellipse.flatness.name}"
}

test "a plan's ellipse is at 95%, in whole millimetres and degrees" {
  expect plan_summary(5.0, -4.0, 5.0) == "7343 2448 135 not_flat"
  expect plan_summary(1e18, 0.0, 4e18) == "4895493661362 2447746830681 90 not_flat"
}

test "a plan's numbers are rounded only once" {
  // From the printed 0.0100 m, this would be 24 mm.
  expect summary(1.008e-4, 0.0, 1e-6) == "0.0100 0.0010 0.00 not_flat"
  expect plan_summary(1.008e-4, 0.0, 1e-6) == "25 2 0 not_flat"

  // The direction is 0.497 degrees.
  expect summary(9.0, 0.0434, 4.0) == "3.0001 1.9999 0.50 not_flat"
  expect plan_summary(9.0, 0.0434, 4.0) == "7343 4895 0 not_flat"
}

test "a plan's orientation that would round to 180 is 0" {
  expect plan_summary(9.0, -0.044, 4.0) == "7343 4895 179 not_flat"
  expect plan_summary(9.0, each(-0.043, -1e-300), 4.0) == "7343 4895 0 not_flat"
}

test "on a plan, it's the whole millimetres that make a circle" {
  expect summary(6.4e-5, 0.0, 6.9e-5) == "0.0083 0.0080 90.00 not_flat"
  expect plan_summary(6.4e-5, 0.0, 6.9e-5) == "20 20 0 not_flat"
  expect summary(9.94e-5, 0.0, 1.008e-4) == "0.0100 0.0100 0.00 not_flat"
  expect plan_summary(9.94e-5, 0.0, 1.008e-4) == "25 24 90 not_flat"
}

test "on a plan, a flat ellipse has no width, but one with no width needn't be flat" {
  expect plan_summary(0.09, 0.12, 0.16) == "1224 0 53 flat"
  expect plan_summary(0.0, 0.0, each(0.0, 1e-8)) == "0 0 0 flat"
  expect plan_summary(1e-8, 0.0, 1e-4) == "24 0 90 not_flat"
}

test "the largest ellipse that can be written down goes on a plan too" {
  plan = ellipse_of(8.5e29, 0.0, 0.0).plan
  expect F64(plan.semi_major).is_near(2.256711e18, 1e12) and plan.semi_minor == 0
}

test "no size of covariance or Jacobian gives a direction that's a NaN" {
  variances = [0.0, 5e-324, 1e-300, 1.0, 1e300, F64.max_value()]
  rates = [0.0, -0.0, 5e-324, 1e-150, -1.0, 1e300, F64.infinity(), F64.nan()]
  (lat_lat, lon_lon) = (variances[each(0..6)], variances[each(0..6)])
  for correlation in [0.0, 0.5, -1.0] {
    lat_lon = correlation * lat_lat.sqrt() * lon_lon.sqrt()
    for along in rates {
      for across in rates {
        jacobian = Jacobian {
          northward: GridVector { east: across, north: along },
          eastward: GridVector { east: along, north: -across },
        }

        ellipse = ellipse_of(lat_lat, lat_lon, lon_lon, jacobian) catch TooLarge(_) {
          // This Jacobian turns the covariance, and stretches it alike in every direction.
          expect not along.hypot(across) * max(lat_lat, lon_lon).sqrt() < 1e14
          continue
        }

        expect along.is_finite() and across.is_finite() and 0 <= ellipse.one_sigma.orientation < 180
      }
    }
  }
}

type Small = Int where -50 <= it <= 50

// The model projects the covariance as J C Jᵀ, and rebuilds that matrix from the ellipse.
test "the ellipse describes the projected covariance" (factor: [Small; 4], stretch: [Small; 4]) {
  [a, b, c, d] = factor.map(n => F64(n)) else panic("there are four")
  [north_lat, north_lon, east_lat, east_lon] =
    stretch.map(n => F64(n) / 7.0) else panic("there are four")
  given = [[a * a + b * b, a * c + b * d], [a * c + b * d, c * c + d * d]]
  rows = [[north_lat, north_lon], [east_lat, east_lon]]
  ellipse = ellipse_of(given[0][0], given[0][1], given[1][1], Jacobian {
    northward: GridVector { east: east_lat, north: north_lat },
    eastward: GridVector { east: east_lon, north: north_lon },
  })

  expect (ellipse.flatness == :flat) == (a * d == b * c)

  major = F64(ellipse.one_sigma.semi_major)
  minor = F64(ellipse.one_sigma.semi_minor)
  angle = F64(ellipse.one_sigma.orientation).to_radians()
  along = [major * angle.cos(), major * angle.sin()]
  across = [-minor * angle.sin(), minor * angle.cos()]

  // This allows for rounding the axes to 0.1 mm, and the orientation to 0.01 degrees.
  tolerance = 2e-4 * major + 1e-8 + 9e-5 * (major * major - minor * minor)
  for i in 0..2 {
    for j in 0..2 {
      var expected = 0.0
      for k in 0..2 {
        for l in 0..2 { expected += rows[i][k] * given[k][l] * rows[j][l] }
      }

      expect (along[i] * along[j] + across[i] * across[j]).is_near(expected, tolerance)
    }
  }
}
