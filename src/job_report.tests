import csv
import ./answer { Answer }
import ./covariance { Covariance }
import ./matrices { matrix_of }
import ./point { Name }
import ./projection { Fix, Projection }

// A point at the grid's origin, with these variances in square metres.
fn point_of(name: Name, north: F64, east: F64) -> Point {
  grid = Projection { central_meridian: 0.0, scale: 1.0, false_easting: -5.0, false_northing: 7.0 }
  covariance = Covariance(matrix_of(north, 0.0, 0.0, east), :metres)
  Point { name, answer: Answer(grid, Fix { latitude: 0.0, longitude: 0.0 }, covariance) }
}

test "each point has a row in the table, and a line in the copy" {
  points = [point_of("007", 1.0, 4.0), point_of("a, b", 1.0, 1e-6), point_of("5\"", 1.0, 0.0)]
  expect printed(points, :one_sigma)
    == "name,easting_m,northing_m,semi_major_m,semi_minor_m,orientation_deg,note\n"
      + "007,-5.0000,7.0000,2.0000,1.0000,90.00,\n"
      + "\"a, b\",-5.0000,7.0000,1.0000,0.0010,0.00,close to flat\n"
      + "\"5\"\"\",-5.0000,7.0000,1.0000,0.0000,0.00,flat\n"
  expect copied(points, :one_sigma)
    == "007: semi-major 2.0000 m, semi-minor 1.0000 m, orientation 90.00 deg\n"
      + "a, b: semi-major 1.0000 m, semi-minor 0.0010 m, orientation 0.00 deg\n"
      + "5\": semi-major 1.0000 m, semi-minor 0.0000 m, orientation 0.00 deg"
}

test "a name with no comma or quote is written as it is" {
  name = each("=A1", "-1", "a b", "a;b", "\u{feff}a", "\\.", "Café")
  expect name_cell(name) == name
}

test "a CSV reader gets the names from the table, and the copy has the same" (
  names: List<Name>,
  awkward: List<u8>,
) {
  last = "P" + awkward.map(pick => ["\"", ",", ": ", "é"][pick % 4]).join("")
  points = (names + [last]).map(name => point_of(name, F64(name.size), 2.0))
  (style, unit, end) = each((Style.one_sigma, "m", ""), (Style.plan, "mm", " (95%)"))
  rows = csv.rows(printed(points, style), ',')[1..]
  expect rows.map(row => row[0]) == names + [last]
  expect copied(points, style)
    == rows
      .map(
        row => "{row[0]}: semi-major {row[3]} {unit}, semi-minor {row[4]} {unit}, "
          + "orientation {row[5]} deg{end}"
      )
      .join("\n")
}
