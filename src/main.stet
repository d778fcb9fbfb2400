import cli
import io
import ./projection { Fix, Latitude, Longitude, Projection, Scale }

// Projects a fix onto a transverse Mercator grid.
data Options {
  latitude: Latitude,           // of the fix, in degrees north
  longitude: Longitude,         // of the fix, in degrees east
  central_meridian: Longitude,  // in degrees east
  scale: Scale,                 // on the central meridian, such as 0.9996
  false_easting: F64 = 0.0,     // in metres
  false_northing: F64 = 0.0,    // in metres
}

Options is cli.Cli { latitude as "LATITUDE", longitude as "LONGITUDE" }

fn main() -> u8 {
  options = cli.read<Options>("error-ellipse", reject_repeats: true) catch e {
    return cli.report(e)
  }

  grid = Projection {
    central_meridian: options.central_meridian,
    scale: options.scale,
    false_easting: options.false_easting,
    false_northing: options.false_northing,
  }

  fix = grid.project(Fix { latitude: options.latitude, longitude: options.longitude }) catch _ {
    return io.report(1, "error-ellipse: the fix is too far from the central meridian")
  }

  position = fix.position
  Console.print("easting {position.east.to_fixed(4)} m, northing {position.north.to_fixed(4)} m")
  0
}
