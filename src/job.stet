// Works out every point of a file, or finds all that's wrong with it.
import ./answer { NoAnswer }
import ./covariance { Invalid, Unit }
import ./header { BadHeader, Header, HeaderFault }
import ./point { BadCells, Point }
import ./projection { Projection }
import ./sheet { Row, Unusable, may_have_swallowed_rows }

pub type Job {
  pub readonly header: Header,
  pub readonly points: List<Point>,
  pub readonly lines: List<Int>,  // The line on which each point's row starts.
}
  claim @lines.size == @points.size

pub type RowFault = unusable(Unusable) | cells(BadCells) | covariance(Invalid) | no_answer(NoAnswer)

pub data BadRow { line: Int, fault: RowFault }
pub type Refusal = no_points | bad_header(List<HeaderFault>) | bad_rows(List<BadRow>)

// Whether each row gives the point in the same place, on its own.
spec fn are_points_of(
  points: [Point],
  header: Header,
  rows: [Row],
  unit: Unit,
  grid: Projection,
) -> Bool {
  points.size == rows.size and every at in 0..rows.size {
    outcome(header, rows[at], unit, grid) is :good(point) and point == points[at]
  }
}

pub fn Job.new(file: [u8], unit: Unit, grid: Projection) -> Job {
  claim if succeeds {
    rows = sheet.rows(file)
    rows.size > 1 and are_points_of(result.points, header_of(rows[0]), rows[1..], unit, grid)
  }

  claim if succeeds {
    rows = sheet.rows(file)
    rows.size > 1
      and result.header == header_of(rows[0])
      and result.lines == rows[1..].map(row => row.line)
  }

  claim if sheet.rows(file) returns rows and rows.size > 1 and header_of(rows[0]) returns header {
    lines = bad_lines(header, rows[1..], unit, grid)
    if fails refusal { reports_lines(refusal, lines) and lines.size > 0 } else { lines.size == 0 }
  }

  rows = sheet.rows(file)
  header = header_of(rows.first() else fail Refusal.no_points)
  if rows.size == 1 { fail Refusal.no_points }
  points = work_out_rows(header, rows[1..], unit, grid)
  Job { header, points, lines: rows[1..].map(row => row.line) }
}

fn header_of(row: Row) -> Header {
  claim if succeeds {
    row.content is :cells(cells)
      and not may_have_swallowed_rows(cells, cells.size)
      and result == Header(cells)
      and result.titles == cells.map(cell => cell.lower_ascii())
  }

  cells = row.usable_cells(none) catch reason {
    fail Refusal.bad_rows([BadRow { line: row.line, fault: :unusable(reason) }])
  }

  Header(cells) catch BadHeader(bad) { fail Refusal.bad_header(bad.faults) }
}

spec fn bad_lines(header: Header, rows: [Row], unit: Unit, grid: Projection) -> [Int] {
  rows.filter(row => outcome(header, row, unit, grid) is :bad(_)).map(row => row.line)
}

spec fn reports_lines(refusal: Refusal, lines: [Int]) -> Bool {
  refusal is :bad_rows(reported) and reported.map(row => row.line) == lines
}

fn work_out_rows(header: Header, rows: [Row], unit: Unit, grid: Projection) -> List<Point> {
  claim if succeeds { are_points_of(result, header, rows, unit, grid) }
  claim fails == (bad_lines(header, rows, unit, grid).size > 0)
  claim if fails refusal { reports_lines(refusal, bad_lines(header, rows, unit, grid)) }

  var points = List<Point>(), bad_rows = List<BadRow>()
  for at, row in rows {
    invariant if bad_rows.is_empty() { are_points_of(points, header, rows[..at], unit, grid) }
    invariant bad_rows.map(bad => bad.line) == bad_lines(header, rows[..at], unit, grid)

    match outcome(header, row, unit, grid) {
      :good(point) => points.push(point)
      :bad(fault) => bad_rows.push(BadRow { line: row.line, fault })
    }
  }

  if not bad_rows.is_empty() { fail Refusal.bad_rows(bad_rows) }
  points
}

type Outcome = good(Point) | bad(RowFault)

fn outcome(header: Header, row: Row, unit: Unit, grid: Projection) -> Outcome {
  claim if row.content is :cells(cells)
      and not may_have_swallowed_rows(cells, header.titles.size)
      and Point(header, cells, unit, grid) returns point {
    result == :good(point)
  } else {
    result is :bad(_)
  }

  :good(Point(header, row.usable_cells(header.titles.size), unit, grid) catch e {
    return :bad(match e {
      Unusable(reason) => :unusable(reason)
      BadCells(reason) => :cells(reason)
      Invalid(reason) => :covariance(reason)
      NoAnswer(reason) => :no_answer(reason)
    })
  })
}

pub fn Refusal.messages(self) -> List<LogLine> {
  match self {
    :no_points => ["the file has no points"]
    :bad_header(faults) => faults.map(fault => fault.message())
    :bad_rows(rows) => rows.map(row => row.message())
  }
}

fn BadRow.message(self) -> LogLine {
  reason: LogLine = match @fault {
    :unusable(why) => why.message()
    :cells(bad) => bad.message()
    :covariance(invalid) => invalid.message
    :no_answer(why) => why.message
  }

  "line {@line}: {reason}"
}
