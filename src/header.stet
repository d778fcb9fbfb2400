// Finds the columns that a file's first row names.
import system

pub type Column =
  | name
  | latitude
  | longitude
  | lat_lat
  | lat_lon
  | lon_lat
  | lon_lon
  | sigma_north
  | sigma_east
  | correlation

// The two sets of columns in which a file may state its errors.
pub type ErrorColumns = covariance | sigmas

table Column.set(self) -> ErrorColumns? {
  :name or :latitude or :longitude             => none
  :lat_lat or :lat_lon or :lon_lat or :lon_lon => :covariance
  :sigma_north or :sigma_east or :correlation  => :sigmas
}

pub type Header {
  pub readonly titles: List<Text>,          // Every column's, in lower case.
  pub readonly ignored_titles: List<Text>,  // As they're typed, but for those that are empty.
  pub readonly errors: ErrorColumns,
}
  claim every column: Column {
    count = @titles.count(title => title == column.name)
    if column.set() is some(set) and set != @errors {
      count == 0
    } else {
      count == 1 or (count == 0 and column == :correlation)
    }
  }

pub type HeaderFault = lacks(Column) | repeats(Column) | mixes(List<Column>) | lacks_errors
pub data BadHeader { faults: List<HeaderFault> }

pub fn Header.new(cells: [Text]) -> Header {
  claim if succeeds { result.titles == cells.map(cell => cell.lower_ascii()) }
  claim if succeeds {
    result.ignored_titles == cells.filter(cell => is_ignored_title(cell))
  }

  titles = cells.map(cell => cell.lower_ascii())
  ignored_titles = cells.filter(cell => is_ignored_title(cell))
  given = Column.all.filter(column => column.set() is not none and titles.has(column.name))
  sets = ErrorColumns.all.filter(set => given.any(column => column.set() == set))

  var faults = List<HeaderFault>()
  for column in Column.all {
    count = titles.count(title => title == column.name)
    is_needed = if column.set() is some(set) {
      sets == [set] and column != :correlation
    } else {
      true
    }

    if count == 0 and is_needed { faults.push(:lacks(column)) }
    if count > 1 { faults.push(:repeats(column)) }
  }

  match sets[..] {
    [errors] => if faults.is_empty() { return Header { titles, ignored_titles, errors } }
    [] => faults.push(:lacks_errors)
    else => faults.push(:mixes(given))
  }

  fail BadHeader { faults }
}

fn is_ignored_title(cell: Str) -> Bool {
  claim result == (cell != "" and every column: Column { cell.lower_ascii() != column.name })

  not cell.is_empty() and Column.from_name(cell.lower_ascii()) is none
}

pub fn Header.has(self, column: Column) -> Bool { @titles.has(column.name) }

// Returns none if the file has no such column.
pub fn Header.cell(self, cells: [Text], column: Column) -> Str? {
  require cells.size == @titles.size
  claim (result is none) == not @titles.has(column.name)
  claim if result is some(cell) {
    any at in 0..cells.size { @titles[at] == column.name and cells[at] == cell }
  }

  cells[try @titles.find(column.name)]
}

pub fn HeaderFault.message(self) -> LogLine {
  match self {
    :lacks(column) => "the header lacks the column {column.name}"
    :repeats(column) => "the header repeats the column {column.name}"
    :mixes(columns) => {
      names = system.unquoted_line(columns.map(column => column.name).join(", "))
      "the header mixes columns of a covariance and of sigmas: {names}"
    }
    :lacks_errors =>
      "the header lacks either lat_lat, lat_lon, lon_lat and lon_lon, or sigma_north and sigma_east"
  }
}
