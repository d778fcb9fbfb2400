// Works out every point of a file, or finds all that's wrong with it.
import csv
import ./answer { NoAnswer }
import ./covariance { Invalid, Unit }
import ./header { BadHeader, Header, HeaderFault }
import ./point { BadCells, Point }
import ./projection { Projection }
import ./sheet { Row }

pub type RowFault =
  | unreadable(csv.ErrorKind)
  | cells(BadCells)
  | covariance(Invalid)
  | no_answer(NoAnswer)

pub data BadRow { line: Int, fault: RowFault }
pub type Refusal = no_points | bad_header(List<HeaderFault>) | bad_rows(List<BadRow>)

pub fn points_in(file: [u8], unit: Unit, grid: Projection) -> List<Point> {
  rows = sheet.rows(file)
  header = header_of(rows.first() else fail Refusal.no_points)
  if rows.size == 1 { fail Refusal.no_points }
  work_out_rows(header, rows[1..], unit, grid)
}

fn header_of(row: Row) -> Header {
  match row.content {
    :cells(cells) => Header(cells) catch BadHeader(bad) { fail Refusal.bad_header(bad.faults) }
    :unreadable(kind) =>
      fail Refusal.bad_rows([BadRow { line: row.line, fault: :unreadable(kind) }])
  }
}

fn work_out_rows(header: Header, rows: [Row], unit: Unit, grid: Projection) -> List<Point> {
  var points = List<Point>(), bad_rows = List<BadRow>()
  for row in rows {
    match outcome(header, row, unit, grid) {
      :good(point) => points.push(point)
      :bad(fault) => bad_rows.push(BadRow { line: row.line, fault })
    }
  }

  if not bad_rows.is_empty() { fail Refusal.bad_rows(bad_rows) }
  points
}

type Outcome = good(Point) | bad(RowFault)

fn outcome(header: Header, row: Row, unit: Unit, grid: Projection) -> Outcome {
  match row.content {
    :unreadable(kind) => :bad(:unreadable(kind))
    :cells(cells) => :good(Point(header, cells, unit, grid) catch e {
      return :bad(match e {
        BadCells(reason) => :cells(reason)
        Invalid(reason) => :covariance(reason)
        NoAnswer(reason) => :no_answer(reason)
      })
    })
  }
}

pub fn Refusal.messages(self) -> List<LogLine> {
  match self {
    :no_points => ["the file has no points"]
    :bad_header(faults) => faults.map(fault => fault.message())
    :bad_rows(rows) => rows.map(row => row.message())
  }
}

fn BadRow.message(self) -> LogLine {
  reason: LogLine = match @fault {
    :unreadable(kind) => "{kind.message()}"
    :cells(bad) => bad.message()
    :covariance(invalid) => invalid.message
    :no_answer(why) => why.message
  }

  "line {@line}: {reason}"
}
