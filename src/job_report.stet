// The table that's printed for a file of points, and the text that's copied.
import ./ellipse { Flatness }
import ./point { Point }
import ./report { annotation }

const heading = "name,easting_m,northing_m,semi_major_m,semi_minor_m,orientation_deg,note"

pub fn printed(points: [Point]) -> Text {
  rows = points.map(point => table_row(point)).join("\n")
  "{heading}\n{rows}\n"
}

pub fn copied(points: [Point]) -> Text { points.map(point => copied_line(point)).join("\n") }

fn table_row(point: Point) -> Text {
  (answer, ellipse) = (point.answer, point.answer.ellipse)
  "{name_cell(point.name)},{answer.easting},{answer.northing},"
    + "{ellipse.semi_major},{ellipse.semi_minor},{ellipse.orientation},{note(ellipse.flatness)}"
}

// The csv library would also quote a name that starts with a byte order mark.
fn name_cell(name: Str) -> Text {
  if name.has(',') or name.has('"') { "\"{name.replace("\"", "\"\"")}\"" } else { name }
}

table note(flatness: Flatness) -> Str {
  :not_flat    => ""
  :nearly_flat => "close to flat"
  :flat        => "flat"
}

fn copied_line(point: Point) -> Text { "{point.name}: {annotation(point.answer.ellipse)}" }
