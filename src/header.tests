import ./samples { cells_of, correlated_header, covariance_header, sigmas_header }

fn faults_of(line: Str) -> List<HeaderFault> {
  _ = Header(cells_of(line)) catch e { return e.faults }
  []
}

test "columns are found in any order and letter case, among others" {
  header = Header(cells_of("Code,LONGITUDE,,Latitude,code,Name,,Sigma_East,Sigma_North"))
  cells = cells_of("0,1,2,3,4,5,6,7,8")
  expect header.errors == :sigmas
  expect Column.all.map(column => header.cell(cells, column) else "-").join("") == "531----87-"
}

test "either set of columns will do, and the correlation may be left out" {
  expect Header(cells_of(covariance_header)).errors == :covariance
  expect Header(cells_of(sigmas_header)).errors == :sigmas
  expect Header(cells_of(correlated_header)).errors == :sigmas
}

test "a column that's lacking or repeated is named" {
  titles = cells_of(each(covariance_header, sigmas_header))
  title = titles[each(0..titles.size)]
  column = Column.from_name(title) else panic("it's a column")
  expect faults_of(titles.filter(other => other != title).join(",")) == [:lacks(column)]
  expect faults_of("{title.upper_ascii()},{titles.join(",")}") == [:repeats(column)]
}

test "all of a header's faults are found" {
  expect faults_of("name,correlation,longitude,correlation")
    == [:lacks(:latitude), :lacks(:sigma_north), :lacks(:sigma_east), :repeats(:correlation)]
  expect faults_of("name,latitude,longitude") == [:lacks_errors]
}

test "even one column of the other set is a mix" {
  expect faults_of("{sigmas_header},lon_lat") == [:mixes([:lon_lat, :sigma_north, :sigma_east])]
  expect faults_of("{covariance_header},correlation")
    == [:mixes([:lat_lat, :lat_lon, :lon_lat, :lon_lon, :correlation])]
}
