fn row(line: Int, cells: List<Text>) -> Row { Row { line, content: :cells(cells) } }
fn unreadable(line: Int, kind: csv.ErrorKind) -> Row { Row { line, content: :unreadable(kind) } }

test "a spreadsheet's byte order mark, CR LF and quotes are undone" {
  expect rows("\u{feff}\"a\",b\r\n\"c, \"\"d\"\"\",\r\ne")
    == [row(1, ["a", "b"]), row(2, ["c, \"d\"", ""]), row(3, ["e"])]
}

test "spaces around a value are dropped, inside its quotes or outside, and nothing else is" {
  expect rows("title\n a b , \" c,d \" ,\te,\"f\n\",\u{a0}g\u{feff}")
    == [row(1, ["title"]), row(2, ["a b", "c,d", "\te", "f\n", "\u{a0}g\u{feff}"])]
}

test "in the header and above it, tabs, no-break spaces and byte order marks are spaces" {
  blank = each("\t", "\u{a0}", "\u{feff}")
  expect rows("\u{feff}{blank}\n{blank}a{blank}b,\"c\n{blank}\"{blank}\n{blank}\n")
    == [row(2, ["a b", "c\n"]), row(4, [blank])]
}

test "empty rows are left out, but their lines count, as do those inside a cell" {
  expect rows("\n  \r\n, ,\"\"\n\"a\n\nb\"\nc\n,\n") == [row(4, ["a\n\nb"]), row(7, ["c"])]
  expect rows(each("", "\u{feff}", "\r\n")).is_empty()
}

test "broken quoting ends the reading, at the line on which its row starts" {
  (broken, kind) = each(
    ("\"b\nc\"d", csv.ErrorKind.text_after_quote),
    ("\"b\nc\",5\" pipe", csv.ErrorKind.bare_quote),
    ("\"b\nc\",\"d", csv.ErrorKind.unclosed_quote),
  )
  expect rows("a\n{broken}\ne\n") == [row(1, ["a"]), unreadable(2, kind)]
}

test "the reading goes on past a row that isn't UTF-8, or has a CR by itself" {
  expect rows(concat(["\"a\n", [u8(0xe9)], "\nb\"\nc\rd\ne\n"]))
    == [unreadable(1, :invalid_utf8), unreadable(4, :bare_cr), row(5, ["e"])]
}

test "a row may be longer than the csv library's usual limit" {
  long = "x".repeat(2 << 20)
  expect rows("\"{long}\"\n") == [row(1, [long])]
}

type Piece = letter | space | comma | quote | line_feed | cr_lf | accent

table Piece.text(self) -> Str {
  :letter    => "a"
  :space     => " "
  :comma     => ","
  :quote     => "\""
  :line_feed => "\n"
  :cr_lf     => "\r\n"
  :accent    => "é"
}

test "whatever is saved is read back, with the line on which each row starts" (
  sheet: List<List<List<Piece>>>,
  ends_in_cr_lf: Bool,
) {
  var file = "", expected = List<Row>()
  for pieces in sheet {
    cells = pieces.map(cell => cell.map(piece => piece.text()).join(""))
    values: List<Text> = cells.map(cell => copy cell.trim_chars(" "))
    if values.join("") != "" { expected.push(row(file.count("\n") + 1, values)) }
    csv.add_exact_row(edit file, cells, ',', if ends_in_cr_lf { :crlf } else { :lf })
  }

  expect rows(file) == expected
}
