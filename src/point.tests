import ./samples { cells_of, correlated_header, covariance_header, zone_31_grid }

fn point_of(titles: Str, row: Str, unit: Unit = :degrees) -> Point {
  Point(Header(cells_of(titles)), cells_of(row), unit, zone_31_grid)
}

fn Point.summary(self) -> Text {
  ellipse = @answer.ellipse.one_sigma
  "{@name} {@answer.easting} {ellipse.semi_major} {ellipse.semi_minor} {ellipse.orientation}"
}

test "a covariance is in the square of the unit, and sigmas are always in metres" {
  in_metres = "007 448251.7952 0.0303 0.0195 79.63"
  expect point_of(covariance_header, "007,48.8582,2.2945,4e-14,1e-14,1e-14,9e-14").summary()
    == "007 448251.7952 0.0239 0.0202 43.77"
  expect point_of(covariance_header, "007,48.8582,2.2945,4e-4,1e-4,1e-4,9e-4", :metres).summary()
    == in_metres
  expect point_of(correlated_header, "007,48.8582,2.2945,0.02,0.03,0.16666667", each(Unit.all))
      .summary()
    == in_metres
}

test "a row has as many cells as the header" {
  expect point_of(correlated_header, "A,52,5,1,1") fails BadCells.wrong_count(5, 6)
  expect point_of(correlated_header, "A,52,5,1,1,0,") fails BadCells.wrong_count(7, 6)
}

test "a name can't be empty or hold a control character" {
  expect point_of(correlated_header, ",52,5,1,1,0") fails BadCells.empty_name
  name = each("a\nb", "a\r", "\ta", "\u{0}", "\u{1f}", "a\u{7f}", "a\u{85}", "\u{9f}")
  expect point_of(correlated_header, "{name},52,5,1,1,0") fails BadCells.control_in_name
}

test "a cell that isn't a number is named by its column" {
  (titles, row) = each((covariance_header, "A,52,5,1,0,0,1"), (correlated_header, "A,52,5,1,1,0"))
  var cells = cells_of(row)
  at = each(1..cells.size)
  cells[at] = each("", "x", "nan", "inf", "1e999", "1 2", "0x1", "1_0", "1\t")
  column = Column.from_name(cells_of(titles)[at]) else panic("it's a column")
  expect point_of(titles, cells.join(",")) fails BadCells.not_a_number(column)
}

test "a fix has the same limits as on the command line" {
  sign = each("", "-", "+")
  expect point_of(correlated_header, "A,{sign}90,{sign}360,1,1,0").name == "A"
  expect point_of(correlated_header, "A,{sign}90.001,5,1,1,0") fails BadCells.latitude_out_of_range
  expect point_of(
    correlated_header,
    "A,52,{sign}360.001,1,1,0",
  ) fails BadCells.longitude_out_of_range
}
