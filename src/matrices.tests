import ./covariance { Matrix }
import ./entry { Entry }

// The matrix that's typed as these floats print.
pub fn matrix_of(lat_lat: F64, lat_lon: F64, lon_lat: F64, lon_lon: F64) -> Matrix {
  Matrix {
    lat_lat: entry_of(lat_lat),
    lat_lon: entry_of(lat_lon),
    lon_lat: entry_of(lon_lat),
    lon_lon: entry_of(lon_lon),
  }
}

fn entry_of(value: F64) -> Entry { Entry.read("{value}") else panic("an entry is finite") }
