// The grid and the headers that several modules' tests use.
import ./projection { Projection }

pub const zone_31_grid = Projection { central_meridian: 3.0, scale: 0.9996, false_easting: 5e5 }

// None of these has a line end.
pub const covariance_header = "name,latitude,longitude,lat_lat,lat_lon,lon_lat,lon_lon"
pub const sigmas_header = "name,latitude,longitude,sigma_north,sigma_east"
pub const correlated_header = "{sigmas_header},correlation"

pub fn cells_of(line: Str) -> List<Text> { line.split(',').map(cell => copy cell) }
