// Splits a file, as a spreadsheet saves it, into rows of cells.
import csv

// The line is the one on which the row starts, counting from 1.
pub data Row { line: Int, content: Content }
pub type Content = cells(List<Text>) | unreadable(csv.ErrorKind)

// Why a row's cells can't be used, whether it's the header or a point.
pub type Unusable = unreadable(csv.ErrorKind) | swallowed_rows

// Leaves out the rows that are empty, and the spaces around each value. The first row that's left
// is taken to be the header, so in it and above it a few other blanks count as spaces too.
pub fn rows(file: [u8]) -> List<Row> {
  var found = List<Row>()
  var reader = csv.line_reader_with(csv.Options {
    leniency: csv.Leniency { trim_around_quotes: true },
    max_row_bytes: Size.max_items(),
  })

  for line in file.split_inclusive('\n') {
    is_header = found.is_empty()
    match reader.add_line(if is_header { with_plain_spaces(line) } else { line }) {
      :need_input => {}
      :row => {
        cells: List<Text> = reader.row.map(cell => copy cell.trim_chars(" "))
        if cells.any(cell => not cell.is_empty()) {
          found.push(Row { line: reader.line, content: :cells(cells) })
        }
      }
      :invalid(kind) => {
        found.push(Row { line: reader.line, content: :unreadable(kind) })

        // Past a stray quote there's no telling where a row starts.
        if kind is :bare_quote | :text_after_quote { return found }
      }
    }
  }

  if reader.end() is :invalid(kind) {
    found.push(Row { line: reader.line, content: :unreadable(kind) })
  }

  found
}

// In the header, tabs, no-break spaces and byte order marks count as spaces. They're replaced
// before the line is split, since they may stand outside a title's quotes.
fn with_plain_spaces(line: [u8]) -> List<u8> {
  line.replace("\t", " ").replace("\u{a0}", " ").replace("\u{feff}", " ")
}

// `header_size` is how many cells the header has, or none if this row is the header.
pub fn Row.usable_cells(self, header_size: Size?) -> [Text] {
  claim if @content is :cells(cells) {
    if may_have_swallowed_rows(cells, header_size else cells.size) {
      fails Unusable.swallowed_rows
    } else {
      succeeds and result == cells
    }
  } else {
    fails
  }

  match @content {
    :unreadable(kind) => fail Unusable.unreadable(kind)
    :cells(cells) => {
      if may_have_swallowed_rows(cells, header_size else cells.size) {
        fail Unusable.swallowed_rows
      }

      cells
    }
  }
}

// A ditto mark opens a quoted cell, and the next one in its column closes it. That cell holds the
// end of one row and the start of another, which between them have a whole row's commas.
pub fn may_have_swallowed_rows(cells: [Text], column_count: Size) -> Bool {
  cells.any(cell => (cell.has('\n') or cell.has('\r')) and cell.count(",") >= column_count - 1)
}

pub fn Unusable.message(self) -> LogLine {
  match self {
    :unreadable(kind) => "{kind.message()}"
    :swallowed_rows => "a quote may have swallowed the rows below: a cell holds a line break and enough commas for a whole row"
  }
}
