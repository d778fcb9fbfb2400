// The command line.
import cli
import ./covariance { Matrix, Unit }
import ./entry { Entry }
import ./projection { Fix, Latitude, Longitude, Projection, Scale }
import ./report { Style }

// Gives the error ellipse of a fix, or of each point in a file, on a transverse Mercator grid of
// WGS 84, and copies it. A file's columns are name, latitude, longitude, and either lat_lat,
// lat_lon, lon_lat and lon_lon, or sigma_north, sigma_east (in metres) and perhaps correlation.
pub data Options {
  latitude: Latitude?,                        // of the fix, in degrees north
  longitude: Longitude?,                      // of the fix, in degrees east
  covariance: (Entry, Entry, Entry, Entry)?,  // row by row, with latitude or north first
  points: cli.FileOrDash?,                    // a CSV file, in place of the fix and its covariance
  unit: Unit?,                                // squared, for a covariance; degrees by default
  central_meridian: Longitude,                // in degrees east
  scale: Scale,                               // on the central meridian, such as 0.9996
  false_easting: F64 = 0.0,                   // in metres
  false_northing: F64 = 0.0,                  // in metres
  plan: Bool,                                 // ellipses at 95%, in whole millimetres and degrees
  no_copy: Bool,                              // leave the clipboard alone
}
  where points is none or (latitude is none and longitude is none and covariance is none),
    "--points can't be given with a fix or with --covariance",
    points is not none or covariance is not none, "--covariance is needed",
    points is not none or (latitude is not none and longitude is not none),
    "too few arguments for LATITUDE LONGITUDE: expected 2"

pub Options is cli.Cli {
  latitude as "LATITUDE",
  longitude as "LONGITUDE",
  covariance as "--covariance LAT_LAT LAT_LON LON_LAT LON_LON",
  points as "--points FILE",
  unit as "--unit",
  central_meridian as "--central-meridian DEGREES",
  scale as "--scale FACTOR",
  false_easting as "--false-easting METRES",
  false_northing as "--false-northing METRES"
}

// A covariance's unit when --unit is left out.
const default_unit = Unit.degrees

// What a run is asked to work out.
pub type Input = single_fix(Fix, Matrix) | points_file(cli.FileOrDash)

pub fn Options.input(self) -> Input {
  claim never panics
  claim match result {
    :single_fix(fix, matrix) => @points is none
      and @latitude == fix.latitude
      and @longitude == fix.longitude
      and @covariance == (matrix.lat_lat, matrix.lat_lon, matrix.lon_lat, matrix.lon_lon)
    :points_file(file) => @points is some(named) and identical(named, file)
  }

  match (@points, @latitude, @longitude, @covariance) {
    (some(file), _, _, _) => :points_file(file)
    (none, some(latitude), some(longitude), some((lat_lat, lat_lon, lon_lat, lon_lon))) =>
      :single_fix(Fix { latitude, longitude }, Matrix { lat_lat, lat_lon, lon_lat, lon_lon })
    else => never  // This is proved from the type's `where`.
  }
}

pub fn Options.grid(self) -> Projection {
  Projection {
    central_meridian: @central_meridian,
    scale: @scale,
    false_easting: @false_easting,
    false_northing: @false_northing,
  }
}

pub fn Options.covariance_unit(self) -> Unit {
  claim result == (@unit else Unit.degrees)

  @unit else default_unit
}

pub fn Options.style(self) -> Style {
  claim (result == :plan) == @plan

  if @plan { :plan } else { :one_sigma }
}
