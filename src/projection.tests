const plain = Projection { central_meridian: 0.0, scale: 1.0 }

fn GridVector.is_near(self, east: F64, north: F64, tolerance: F64) -> Bool {
  @east.is_near(east, tolerance) and @north.is_near(north, tolerance)
}

// A position, and its change per degree, as reference/exact.py gives them.
data Exact { position: (F64, F64), per_latitude: (F64, F64), per_longitude: (F64, F64) }

fn expect_exact(projection: Projection, fix: Fix, exact: Exact) {
  projected = projection.project(fix)
  expect projected.position.is_near(exact.position.0, exact.position.1, 2e-5)
  for (step, (east, north)) in [
    (projected.jacobian_per_radian.northward, exact.per_latitude),
    (projected.jacobian_per_radian.eastward, exact.per_longitude),
  ] {
    degree = 1.0.to_radians()
    expect step.is_near(east / degree, north / degree, 1e-3)
  }
}

test "UTM agrees with the exact projection, in the north and the south" {
  expect_exact(
    Projection { central_meridian: 45.0, scale: 0.9996, false_easting: 5e5 },
    Fix { latitude: 33.3, longitude: 44.4 },
    Exact {
      position: (444140.5449184256, 3684706.35554978),
      per_latitude: (637.442151584969, 110867.87741419),
      per_longitude: (93100.454492247, -535.287185154327),
    },
  )
  expect_exact(
    Projection { central_meridian: 153.0, scale: 0.9996, false_easting: 5e5, false_northing: 1e7 },
    Fix { latitude: -33.8568, longitude: 151.2153 },
    Exact {
      position: (334900.569652262, 6252288.75288829),
      per_latitude: (-1925.07826539471, 110895.999109377),
      per_longitude: (92519.6630740452, 1606.07771187325),
    },
  )
}

test "the series agrees with the exact projection out to its limit" {
  expect_exact(
    plain,
    Fix { latitude: 0.0, longitude: 59.99 },
    Exact {
      position: (8420850.41739444, 0.0),
      per_latitude: (0.0, 223365.310709427),
      per_longitude: (224870.68049329, 0.0),
    },
  )
  expect_exact(
    plain,
    Fix { latitude: 10.0, longitude: 60.0 },
    Exact {
      position: (8095101.81428426, 2166923.28535585),
      per_latitude: (-62471.8419627285, 204045.118552296),
      per_longitude: (202258.648108778, 61924.8840153372),
    },
  )
  expect_exact(
    plain,
    Fix { latitude: 31.0, longitude: 89.0 },
    Exact {
      position: (8165815.96040051, 9817838.13226601),
      per_latitude: (-213614.484321059, 7143.52065009864),
      per_longitude: (6153.51282704902, 184010.032825333),
    },
  )
}

test "past 90 degrees of longitude, the grid goes on over the nearer pole" {
  expect_exact(
    plain,
    Fix { latitude: 31.0, longitude: 91.0 },
    Exact {
      position: (8165815.96040051, 10186093.3263594),
      per_latitude: (-213614.484321059, -7143.52065009864),
      per_longitude: (-6153.51282704902, 184010.032825333),
    },
  )
  expect_exact(
    plain,
    Fix { latitude: 10.0, longitude: -120.0 },
    Exact {
      position: (-8095101.81428426, 17837008.1732696),
      per_latitude: (62471.8419627285, -204045.118552296),
      per_longitude: (-202258.648108778, -61924.8840153372),
    },
  )
  expect_exact(
    plain,
    Fix { latitude: -60.0, longitude: 135.0 },
    Exact {
      position: (2362651.68523258, -12480133.4543264),
      per_latitude: (77984.4018328004, -90026.9755635618),
      per_longitude: (-45089.3298453468, -39057.8978691627),
    },
  )
  expect_exact(
    plain,
    Fix { latitude: -89.9, longitude: -100.0 },
    Exact {
      position: (-10999.7148382732, -10003905.2768035),
      per_latitude: (-109997.251079034, -19395.5127100436),
      per_longitude: (-33.8515391989408, 191.981326420388),
    },
  )
}

test "the far side of the equator is the top of the grid, and just south of it is the bottom" {
  expect_exact(
    plain,
    Fix { latitude: 0.0, longitude: 120.01 },
    Exact {
      position: (8420850.41739444, 20003931.4586254),
      per_latitude: (0.0, -223365.310709427),
      per_longitude: (-224870.68049329, 0.0),
    },
  )
  expect_exact(
    plain,
    Fix { latitude: 0.0, longitude: 180.0 },
    Exact {
      position: (0.0, 20003931.4586254),
      per_latitude: (0.0, -110574.275821594),
      per_longitude: (-111319.490793274, 0.0),
    },
  )
  expect_exact(
    plain,
    Fix { latitude: -1e-9, longitude: 180.0 },
    Exact {
      position: (0.0, -20003931.4585149),
      per_latitude: (0.0, -110574.275821594),
      per_longitude: (-111319.490793274, 0.0),
    },
  )
}

test "a fix beyond the limit is refused" {
  longitude = each(60.000001, 60.01, -60.01, 90.0, 119.0, 119.999999, 270.0)
  expect plain.project(Fix { latitude: 0.0, longitude }) fails TooFarFromMeridian {}
}

test "a fix exactly on the limit is accepted, on either side of the globe" {
  longitude = each(60.0, 120.0, 240.0, 300.0) * each(1.0, -1.0)
  position = plain.project(Fix { latitude: 0.0, longitude }).position
  expect position.east.abs().is_near(8_423_099.4735, 1e-4)
}

test "a pole is a quarter of a meridian away, and longitude doesn't move it" {
  sign = each(1.0, -1.0)
  pole = plain.project(Fix { latitude: sign * 90.0, longitude: 90.0 })
  expect pole.position.is_near(0.0, sign * 10_001_965.7293, 1e-4)
  expect pole.jacobian_per_radian.northward.is_near(-sign * 6_399_593.6258, 0.0, 1e-4)
  expect pole.jacobian_per_radian.eastward.is_near(0.0, 0.0, 1e-6)
}

test "a zone can span the 180th meridian" {
  across = Projection { central_meridian: 179.0, scale: 1.0 }.project(Fix {
    latitude: -17.0,
    longitude: -179.0,
  })

  same = plain.project(Fix { latitude: -17.0, longitude: 2.0 })
  expect across.position.is_near(same.position.east, same.position.north, 1e-6)
}

test "all over the globe, the Jacobian is the position's rate of change" {
  step = 1e-4
  span = (2.0 * step).to_radians()
  for latitude_degrees in -89..=89 by 7 {
    for longitude_degrees in -175..=175 by 10 {
      latitude = F64(latitude_degrees)
      longitude = F64(longitude_degrees)
      if latitude.abs() < 31.0 and 59.0 < longitude.abs() < 121.0 { continue }
      jacobian = plain.project(Fix { latitude, longitude }).jacobian_per_radian
      for (rate, up, right) in [(jacobian.northward, step, 0.0), (jacobian.eastward, 0.0, step)] {
        from = plain.project(Fix { latitude: latitude - up, longitude: longitude - right }).position
        to = plain.project(Fix { latitude: latitude + up, longitude: longitude + right }).position
        expect rate.is_near((to.east - from.east) / span, (to.north - from.north) / span, 0.01)
      }
    }
  }
}
