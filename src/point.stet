// Works out one row of a file.
import system
import ./answer { Answer }
import ./covariance { Covariance, Matrix, Sigmas, Unit }
import ./entry { Entry }
import ./header { Column, Header }
import ./projection { Fix, Latitude, Longitude, Projection }

pub type Name = Text where not it.is_empty() and not it.has_controls()
pub data Point { name: Name, answer: Answer }

pub type BadCells =
  | wrong_count(found: Int, expected: Int)
  | empty_name
  | control_in_name
  | not_a_number(Column)
  | latitude_out_of_range
  | longitude_out_of_range

pub fn BadCells.message(self) -> LogLine {
  match self {
    :wrong_count(found, expected) =>
      "the number of cells is {found}, but the header's is {expected}"
    :empty_name => "the name is empty"
    :control_in_name => "the name holds a control character, such as a line break"
    :not_a_number(column) =>
      "{system.unquoted_line(column.name)} has to be a number, such as 0.5 or 1e-8"
    :latitude_out_of_range => "latitude has to be from -90 to 90 degrees"
    :longitude_out_of_range => "longitude has to be from -360 to 360 degrees"
  }
}

// The claims read the cells apart from the code, to catch a slip there.
spec fn typed(header: Header, cells: [Text], title: Str) -> Str? {
  try cells.get(try header.titles.find(title))
}

spec fn typed_entry(header: Header, cells: [Text], title: Str) -> Entry? {
  Entry.read(try typed(header, cells, title))
}

spec fn typed_covariance(header: Header, cells: [Text], unit: Unit) -> Covariance? {
  match header.errors {
    :covariance => Covariance(
      Matrix {
        lat_lat: try typed_entry(header, cells, "lat_lat"),
        lat_lon: try typed_entry(header, cells, "lat_lon"),
        lon_lat: try typed_entry(header, cells, "lon_lat"),
        lon_lon: try typed_entry(header, cells, "lon_lon"),
      },
      unit,
    ) catch _ {
      return none
    }
    :sigmas => Covariance.of_sigmas(Sigmas {
      north: try typed_entry(header, cells, "sigma_north"),
      east: try typed_entry(header, cells, "sigma_east"),
      correlation: if header.titles.has("correlation") {
        some(try typed_entry(header, cells, "correlation"))
      } else {
        none
      },
    }) catch _ {
      return none
    }
  }
}

pub fn Point.new(header: Header, cells: [Text], unit: Unit, grid: Projection) -> Point {
  claim if succeeds {
    cells.size == header.titles.size and typed(header, cells, "name") == result.name
  }

  // The answer is the one that a single run gets from this row's numbers.
  claim if succeeds {
    typed(header, cells, "latitude")?.to_float() is some(north)
      and typed(header, cells, "longitude")?.to_float() is some(east)
      and Latitude.of(north) is some(latitude)
      and Longitude.of(east) is some(longitude)
      and typed_covariance(header, cells, unit) is some(covariance)
      and result.answer == Answer(grid, Fix { latitude, longitude }, covariance)
  }

  if cells.size != header.titles.size { fail BadCells.wrong_count(cells.size, header.titles.size) }

  text = needed_cell(header, cells, :name)
  if text.is_empty() { fail BadCells.empty_name }
  name = Name.of(text) else fail BadCells.control_in_name
  fix = Fix {
    latitude: Latitude.of(degrees_in(header, cells, :latitude))
      else fail BadCells.latitude_out_of_range,
    longitude: Longitude.of(degrees_in(header, cells, :longitude))
      else fail BadCells.longitude_out_of_range,
  }

  covariance = match header.errors {
    :covariance => Covariance(matrix_in(header, cells), unit)
    :sigmas => Covariance.of_sigmas(sigmas_in(header, cells))
  }

  Point { name, answer: Answer(grid, fix, covariance) }
}

fn matrix_in(header: Header, cells: [Text]) -> Matrix {
  Matrix {
    lat_lat: entry_in(header, cells, :lat_lat),
    lat_lon: entry_in(header, cells, :lat_lon),
    lon_lat: entry_in(header, cells, :lon_lat),
    lon_lon: entry_in(header, cells, :lon_lon),
  }
}

fn sigmas_in(header: Header, cells: [Text]) -> Sigmas {
  is_correlated = header.has(:correlation)
  Sigmas {
    north: entry_in(header, cells, :sigma_north),
    east: entry_in(header, cells, :sigma_east),
    correlation: if is_correlated { entry_in(header, cells, :correlation) } else { none },
  }
}

fn degrees_in(header: Header, cells: [Text], column: Column) -> F64 {
  needed_cell(header, cells, column).to_float() else fail BadCells.not_a_number(column)
}

fn entry_in(header: Header, cells: [Text], column: Column) -> Entry {
  Entry.read(needed_cell(header, cells, column)) else fail BadCells.not_a_number(column)
}

fn needed_cell(header: Header, cells: [Text], column: Column) -> Str {
  header.cell(cells, column) else panic("a header has each column that its rows need")
}
