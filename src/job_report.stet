// The table that's printed for a file of points, and the text that's copied.
part proofs/job_report

import ./ellipse { Ellipse, Flatness }
import ./point { Point }
import ./report { Style, annotation, are_numbers_of, is_length, reads_as }

table heading(style: Style) -> Str {
  :one_sigma => "name,easting_m,northing_m,semi_major_m,semi_minor_m,orientation_deg,note"
  :plan      => "name,easting_m,northing_m,semi_major_95_mm,semi_minor_95_mm,orientation_deg,note"
}

// These read the table and the copy back, for the claims.
pub spec fn is_table_of(text: [u8], points: [Point], style: Style) -> Bool {
  lines = text.parts('\n')
  lines.size == points.size + 2
    and is_heading_of(lines[0], style)
    and lines[points.size + 1] == ""
    and every at in 0..points.size { is_row_of(lines[at + 1], points[at], style) }
}

pub spec fn is_copy_of(text: [u8], points: [Point], style: Style) -> Bool {
  lines = text.parts('\n')
  lines.size == points.size
    and every at in 0..points.size { is_line_of(lines[at], points[at], style) }
}

spec fn is_heading_of(line: [u8], style: Style) -> Bool {
  match style {
    :one_sigma => line == "name,easting_m,northing_m,semi_major_m,semi_minor_m,orientation_deg,note"
    :plan =>
      line == "name,easting_m,northing_m,semi_major_95_mm,semi_minor_95_mm,orientation_deg,note"
  }
}

// The name is all that comes before the last six commas.
spec fn is_row_of(row: [u8], point: Point, style: Style) -> Bool {
  opaque

  cells = row.parts(',')
  at = cells.size - 6
  ellipse = point.answer.ellipse
  at >= 1
    and value_of(cells[..at].join(",")) == some(point.name.bytes)
    and is_length(cells[at], point.answer.easting)
    and is_length(cells[at + 1], point.answer.northing)
    and are_numbers_of(cells[at + 2], cells[at + 3], cells[at + 4], ellipse, style)
    and match ellipse.flatness {
      :not_flat => cells[at + 5] == ""
      :nearly_flat => cells[at + 5] == "close to flat"
      :flat => cells[at + 5] == "flat"
    }
}

// What a CSV reader takes a cell for. It's none if the cell's quoting is broken.
spec fn value_of(cell: [u8]) -> [u8]? {
  if not cell.has('"') {
    return if cell.has(',') { none } else { some(cell) }
  }

  if cell.size < 2 or cell[0] != '"' or cell[cell.size - 1] != '"' { return none }
  undoubled(cell[1..cell.size - 1])
}

spec fn undoubled(text: [u8]) -> [u8]? {
  decreases text.size

  at = text.find('"') else return some(text)
  if text.get(at + 1) != '"' { return none }
  some(text[..at + 1] + try undoubled(text[at + 2..]))
}

// The name is all that comes before the last colon.
spec fn is_line_of(line: [u8], point: Point, style: Style) -> Bool {
  opaque

  line.starts_with(point.name.bytes + ": ")
    and not line[point.name.size + 2..].has(':')
    and reads_as(line[point.name.size + 2..], point.answer.ellipse, style)
}

pub fn printed(points: [Point], style: Style) -> Text {
  require not points.is_empty()
  claim is_table_of(result, points, style)

  rows = points.map(point => table_row(point, style))
  proof joined_lines(rows)
  "{heading(style)}\n{rows.join("\n")}\n"
}

pub fn copied(points: [Point], style: Style) -> Text {
  require not points.is_empty()
  claim is_copy_of(result, points, style)

  lines = points.map(point => copied_line(point, style))
  lines.join("\n")
}

fn table_row(point: Point, style: Style) -> Text {
  claim not result.has('\n')
  claim is_row_of(result, point, style) by { unfold is_row_of(result, point, style) }

  proof is_one_line(point.name)
  (answer, ellipse) = (point.answer, point.answer.ellipse)
  (major, minor, angle) = ellipse_cells(ellipse, style)
  proof row_cells(
    name_cell(point.name),
    fixed_point_text(answer.easting.units, 4),
    fixed_point_text(answer.northing.units, 4),
    major,
    minor,
    angle,
    note(ellipse.flatness),
  )
  "{name_cell(point.name)},{answer.easting},{answer.northing},"
    + "{major},{minor},{angle},{note(ellipse.flatness)}"
}

fn ellipse_cells(ellipse: Ellipse, style: Style) -> (Text, Text, Text) {
  (one_sigma, plan) = (ellipse.one_sigma, ellipse.plan)
  match style {
    :one_sigma => ("{one_sigma.semi_major}", "{one_sigma.semi_minor}", "{one_sigma.orientation}")
    :plan => ("{plan.semi_major}", "{plan.semi_minor}", "{plan.orientation.units}")
  }
}

// The csv library would also quote a name that starts with a byte order mark.
fn name_cell(name: Str) -> Text {
  claim value_of(result) == some(name.bytes)
  claim name.has('\n') or not result.has('\n')

  proof doubling_is_undone(name)
  if name.has(',') or name.has('"') { "\"{name.replace("\"", "\"\"")}\"" } else { name }
}

table note(flatness: Flatness) -> Str {
  :not_flat    => ""
  :nearly_flat => "close to flat"
  :flat        => "flat"
}

fn copied_line(point: Point, style: Style) -> Text {
  claim not result.has('\n')
  claim is_line_of(result, point, style)

  proof is_one_line(point.name)
  "{point.name}: {annotation(point.answer.ellipse, style)}"
}
