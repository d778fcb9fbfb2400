// The text that the surveyor reads.
import ./ellipse { Ellipse, Flatness, TooLarge, to_metres }
import ./projection { GridVector }

// The annotation is made once, and is both printed and copied, so the two can't differ.
pub type Report { position: Text, pub readonly annotation: Text, flatness: Flatness }

pub fn Report.new(position: GridVector, ellipse: Ellipse) -> Report {
  Report {
    position: position_line(position),
    annotation: annotation(ellipse),
    flatness: ellipse.flatness,
  }
}

pub fn Report.text(self) -> Text {
  claim result.contains(@annotation)

  heading = "grid position: {@position}\n"
    + "error ellipse (one sigma, oriented clockwise from grid north):\n"
  "{heading}{@annotation}\n{flatness_note(@flatness)}"
}

fn position_line(position: GridVector) -> Text {
  easting = to_metres(position.east) else fail TooLarge {}
  northing = to_metres(position.north) else fail TooLarge {}
  "easting {easting} m, northing {northing} m"
}

// This is plain ASCII on one line, so that it survives any drawing program's fonts and text boxes.
fn annotation(ellipse: Ellipse) -> Text {
  "semi-major {ellipse.semi_major} m, semi-minor {ellipse.semi_minor} m, "
    + "orientation {ellipse.orientation} deg"
}

table flatness_note(flatness: Flatness) -> Str {
  :not_flat    => ""
  :nearly_flat => "note: the covariance is close to flat along some direction, so the ellipse is nearly a line\n"
  :flat        => "note: the covariance is flat along some direction, so the semi-minor axis is zero\n"
}
