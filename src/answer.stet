// What one fix gets. A single run and a row of a file both get it from here.
import ./covariance { Covariance }
import ./ellipse { Ellipse, Metres, TooLarge, propagate, to_metres }
import ./projection { Fix, Projection, TooFarFromMeridian, max_arc_degrees }

pub data Answer { easting: Metres, northing: Metres, ellipse: Ellipse, is_far_side: Bool }

pub table NoAnswer | message: LogLine {
  too_far          | "the fix is more than {max_arc_degrees} degrees of arc from the central meridian"
  too_large        | "the ellipse or the grid position is too large to write down"
}

// Whether the projection refused the fix, or gave enormous numbers. Its claims say when it may.
pub spec fn is_off_the_grid() -> Bool {
  Projection.project failed _ or any Projection.project returned fix { not fix.is_moderate() }
}

pub fn Answer.new(grid: Projection, fix: Fix, covariance: Covariance) -> Answer {
  claim if covariance.is_moderate() { succeeds or is_off_the_grid() }
  claim if succeeds { result.is_far_side == grid.is_far_side(fix) }

  projected = grid.project(fix) catch TooFarFromMeridian(_) { fail NoAnswer.too_far }
  jacobian = match covariance.measure {
    :angle => projected.jacobian_per_radian
    :length => projected.jacobian_per_metre
  }

  Answer {
    easting: to_metres(projected.position.east) else fail NoAnswer.too_large,
    northing: to_metres(projected.position.north) else fail NoAnswer.too_large,
    ellipse: propagate(covariance, jacobian) catch TooLarge(_) { fail NoAnswer.too_large },
    is_far_side: grid.is_far_side(fix),
  }
}
