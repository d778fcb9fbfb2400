import ./samples { cells_of, sigmas_header, zone_31_grid }

fn complaints(file: [u8]) -> List<Text> {
  _ = Job(file, :degrees, zone_31_grid) catch e {
    return e.messages().map(message => message.unquoted())
  }

  []
}

test "points keep their order, and names may repeat" {
  points = Job(
    "\n,,\n{sigmas_header}\nB,52,5,3,3\nA,52,3,1,1\nB,52,5,3,3\n",
    :degrees,
    zone_31_grid,
  ).points
  expect points.map(point => "{point.name} {point.answer.ellipse.one_sigma.semi_major}")
    == ["B 2.9995", "A 0.9996", "B 2.9995"]
}

test "every bad row is reported, with its line and its reason" {
  rows = [
    "A,52,5,1,1",
    "\"two\nlines\",52,5,1,1",
    "",
    "B,52,5,-1,1",
    "C,0,93,1,1",
    "D,52,5,1e15,1",
    "E,52,5,1",
    "F,52,5,1,1",
    "G,52,5,1,1 m",
    "\"H,52,5,1,1",
    "I,52,5,1,1",
  ]
  expect complaints("{sigmas_header}\n" + rows.join("\n")) == [
    "line 3: the name holds a control character, such as a line break",
    "line 6: a sigma is negative",
    "line 7: the fix is more than 60 degrees of arc from the central meridian",
    "line 8: the ellipse or the grid position is too large to write down",
    "line 9: the number of cells is 4, but the header's is 5",
    "line 11: sigma_east has to be a number, such as 0.5 or 1e-8",
    "line 12: a quote isn't closed",
  ]
}

test "a file with no points is refused" {
  expect complaints(each("", "\u{feff}\r\n", "{sigmas_header}\n", "{sigmas_header}\n,,,,\n\n"))
    == ["the file has no points"]
}

test "a header's faults are all reported, and the rows aren't looked at" {
  expect complaints("name,Name,latitude,lat_lat,sigma_east\nA\n") == [
    "the header repeats the column name",
    "the header lacks the column longitude",
    "the header mixes columns of a covariance and of sigmas: lat_lat, sigma_east",
  ]
  expect complaints(concat(["\n", [u8(0xff), 0xfe], sigmas_header, "\nA\n"]))
    == ["line 2: the data isn't valid UTF-8"]
}

test "whatever follows a good row, the file gets its points or a complaint" (tail: List<u8>) {
  job = Job(concat([sigmas_header, "\nA,52,5,1,1", tail]), :degrees, zone_31_grid) catch e {
    expect not e.messages().is_empty()
    return
  }

  expect job.points[0].name == "A"
}

type Blank = space | tab | no_break_space | byte_order_mark

table Blank.text(self) -> Str {
  :space           => " "
  :tab             => "\t"
  :no_break_space  => "\u{a0}"
  :byte_order_mark => "\u{feff}"
}

fn padded(text: Str, padding: (List<Blank>, List<Blank>)) -> Text {
  [padding.0, padding.1].map(blanks => blanks.map(blank => blank.text()).join("")).join(text)
}

test "blanks at the ends of a title change nothing, inside its quotes or outside" (
  inside: (List<Blank>, List<Blank>),
  outside: (List<Blank>, List<Blank>),
) {
  titles: List<Text> = ["correlation", "name", "latitude", "longitude", "sigma_north", "sigma_east"]
  row = "\r\n0.9,A,52,5,0.03,0.04\r\n"
  expected = Job(titles.join(",") + row, :degrees, zone_31_grid)
  for title in titles {
    for quote in ["", "\""] {
      typed = padded("{quote}{padded(title, inside)}{quote}", outside)
      expect Job(titles.join(",").replace(title, typed) + row, :degrees, zone_31_grid) == expected
    }
  }
}

type Remarks = Int where 1 <= it <= 4

// The first mark is the header's.
test "ditto marks in any one column never lose a point in silence" (
  marks: List<Bool>,
  remarks: Remarks,
) {
  (line_end, ditto) = (each("\n", "\r\n", "\n\n"), each("\"", " \" "))
  row_count = marks.size + 2
  for column in 0..5 + remarks {
    var file = ""
    for at in 0..row_count {
      typed = if at == 0 { "x,{sigmas_header}" } else { "x,P{at},52,5,1,1" }
      var cells = cells_of(typed + ",x".repeat(remarks - 1))
      if marks.get(at) == true { cells[column] = ditto }
      file += cells.join(",") + line_end
    }

    if marks.find(true) is some(first) {
      reason = if marks.count(mark => mark) == 1 { "isn't closed" } else { "may have swallowed" }
      start = "line {first * line_end.count("\n") + 1}: a quote {reason}"
      expect complaints(file).first()?.starts_with(start) == true
    } else {
      expect Job(file, :degrees, zone_31_grid).points.size == row_count - 1
    }
  }
}

test "a row is bad just when one cell has both a line break and a whole row's commas" (
  remarks: Remarks,
) {
  (line_break, commas) = (each("", "\n", "\r\n", "\r"), each(0..12))
  remark = "\"{",".repeat(commas / 2)}{line_break}{",".repeat(commas - commas / 2)}\""
  file = "{sigmas_header}{",x".repeat(remarks)}\nA,52,5,1,1{",{remark}".repeat(remarks)}\n"
  if line_break != "" and commas >= 5 + remarks - 1 {
    expect complaints(file) is [only] and only.starts_with("line 2: a quote may have swallowed")
  } else {
    expect complaints(file).is_empty()
  }
}
