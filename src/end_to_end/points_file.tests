// A file of points: its table and its copy, how it's read, and what's refused.
import server/scenarios { CommandResult, run_command, write_file }
import ../covariance { Unit }
import ../samples { correlated_header, covariance_header, sigmas_header }
import ./helpers {
  copied, expect_refusal, far_side_warning, no_correlation_warning, paris_annotation,
  plan_table_heading, run_job, table_heading, unit_warning, with_tool, zone_31,
}

with scenarios

test "a file of points gets a table, and one copy" {
  file = "{covariance_header}\n"
    + "P1,48.8582,2.2945,4e-14,1e-14,1e-14,9e-14\n"
    + "P2,48.8606,2.3376,4e-14,6e-14,6e-14,9e-14\n"
    + "P1,48.853,2.3499,4e-10,-5.99999e-10,-5.99999e-10,9e-10\n"
  stdout = table_heading
    + "P1,448251.7952,5411932.6777,0.0239,0.0202,43.77,\n"
    + "P2,451415.4703,5412171.0444,0.0313,0.0000,45.20,flat\n"
    + "P1,452310.4045,5411318.4346,3.1283,0.0029,135.78,close to flat\n"
  with_tool(() => {
    expect run_job(file, "{zone_31} --no-copy") == CommandResult { stdout }
    expect Exec.calls.is_empty()
    expect run_job(file, zone_31) == CommandResult { stdout, stderr: copied }
    expect Exec.calls.size == 1
    expect Exec.stdin_of(0)
      == "P1: {paris_annotation}\n"
        + "P2: semi-major 0.0313 m, semi-minor 0.0000 m, orientation 45.20 deg\n"
        + "P1: semi-major 3.1283 m, semi-minor 0.0029 m, orientation 135.78 deg"
  })
}

test "a job's copy that fails is reported, and the table is still printed" {
  with_tool(clipboard_code: 1, () => {
    result = run_job("{sigmas_header}\nE,52,3.002,0.05,0.01", zone_31)
    expect result.exit_code == 4 and result.stderr.starts_with("error-ellipse: nothing was copied")
    expect result.stdout == "{table_heading}E,500137.3011,5761038.2145,0.0500,0.0100,0.00,\n"
  })
}

test "a file's points at the poles keep their width in metres" {
  file = "{covariance_header}\n"
    + "North,90,33,0.0009,0,0,0.0001\nNear,89.998,33,0.0009,0,0,0.0001\n"
    + "South,-90,33,0.0009,0,0,0.0001\n"
  stdout = table_heading
    + "North,500000.0000,9997964.9430,0.0300,0.0100,150.00,\n"
    + "Near,500111.6493,9997771.5608,0.0300,0.0100,150.00,\n"
    + "South,500000.0000,-9997964.9430,0.0300,0.0100,30.00,\n"
  with_tool(() => {
    expect run_job(file, "--unit metres {zone_31} --no-copy") == CommandResult { stdout }
  })
}

test "a name that a spreadsheet would run stays as it's typed" {
  file = "{correlated_header}\n=A1,52,5,0.03,0.04,-0.6\nRound,52,5,0.008,0.0083,0\n"
  stdout = table_heading
    + "=A1,637294.3659,5762926.8129,0.0453,0.0212,120.46,\n"
    + "Round,637294.3659,5762926.8129,0.0083,0.0080,88.42,\n"
  with_tool(() => {
    expect run_job(file, zone_31) == CommandResult { stdout, stderr: copied }
    expect Exec.stdin_of(0).starts_with("=A1: ")
  })
}

// Some of these are out of range, too far from the meridian, or no covariance.
data DrawnPoint { latitude: i8, longitude: i8, factor: (i8, i8, i8), asymmetry: u8 }
type DrawnJob = List<DrawnPoint> where 1 <= it.size <= 6

test "each row is what its point gets in a run of its own" (points: DrawnJob, unit: Unit) {
  (flag, heading) = each(("", table_heading), (" --plan", plan_table_heading))
  options = "{zone_31} --false-northing -7 --unit {unit.name}{flag}"
  with_tool(() => {
    var all_rows = "{covariance_header}\n", good_rows = "{covariance_header}\n"
    var stdout: Text = heading, annotations = List<Text>(), bad_lines = List<Text>()
    var warned = ""
    for index, point in points {
      (a, b, c) = (Int(point.factor.0), Int(point.factor.1), Int(point.factor.2))
      lon_lat = if point.asymmetry == 1 { a * b + 1 } else { a * b }
      entries = [a * a, a * b, lon_lat, b * b + c].map(entry => "{entry}e-4").join(" ")
      fix = "{point.latitude} {point.longitude}"
      row = "P{index} {fix} {entries}\n".replace(" ", ",")
      all_rows += row

      alone = run_command("{fix} --covariance {entries} {options} --no-copy")
      if alone.exit_code != 0 {
        bad_lines.push("line {index + 2}")
        continue
      }

      numbers = alone.stdout.words().filter(word => word.to_float() is not none).join(",")
      note = ["close to flat", "flat"].first_where(words => alone.stdout.contains(words)) else ""
      good_rows += row
      if warned == "" and alone.stderr != "" {
        expect alone.stderr == far_side_warning("")
        warned = far_side_warning("line {good_rows.count("\n")}: ")
      }

      stdout += "P{index},{numbers},{note}\n"
      annotations.push("P{index}: {alone.stdout.lines()[2]}")
    }

    if not bad_lines.is_empty() {
      refused = run_job(all_rows, options)
      expect refused.exit_code == 1 and refused.stdout == "" and Exec.calls.is_empty()
      expect refused.stderr.lines().map(line => copy line.split(':').list()[1].trim()) == bad_lines
    }

    if not annotations.is_empty() {
      expect run_job(good_rows, options) == CommandResult { stdout, stderr: warned + copied }
      expect Exec.stdin_of(0) == annotations.join("\n")
    }
  })
}

test "a file is read as a spreadsheet saves it" {
  file = "\u{feff}Code,Longitude,Latitude,Name,Sigma_East,Sigma_North\r\n"
    + "PEG,151.2151,-33.8568,007,0.012,0.008\r\n\r\n"
    + "\"wall, top\", 151.2108 , -33.8523 ,\"Pier 2, \"\"north\"\"\",0.015,0.015\r\n,,,,,\r\n"
    + ",151.2093,-33.8688, Café corner ,0,0.02\r\n"
  options = "--unit arcseconds --central-meridian 153 --scale 0.9996 --false-easting 500000 "
    + "--false-northing 10000000 --no-copy"
  stdout = table_heading
    + "007,334882.0657,6252288.4317,0.0120,0.0080,89.01,\n"
    + "\"Pier 2, \"\"north\"\"\",334475.5468,6252780.5487,0.0150,0.0150,0.00,\n"
    + "Café corner,334368.6336,6250948.3454,0.0200,0.0000,179.00,flat\n"
  stderr = no_correlation_warning(`"Code"`) + unit_warning
  with_tool(() => {
    expect run_job(file, options) == CommandResult { stdout, stderr }
  })
}

test "sigmas and a correlation are read from standard input" {
  input = "{correlated_header}\n"
    + "A,52,5,0.03,0.04,-0.6\nB,52,5,0.03,0.04,1\nC,52,5,0.03,0.04,-1.000005\n"
    + "D,52,5,3,4,0.999999\nE,52,3.002,0.05,0.01,0"
  stdout = table_heading
    + "A,637294.3659,5762926.8129,0.0453,0.0212,120.46,\n"
    + "B,637294.3659,5762926.8129,0.0500,0.0000,51.55,flat\n"
    + "C,637294.3659,5762926.8129,0.0500,0.0000,125.29,flat\n"
    + "D,637294.3659,5762926.8129,4.9992,0.0034,51.55,close to flat\n"
    + "E,500137.3011,5761038.2145,0.0500,0.0100,0.00,\n"
  with_tool(() => {
    expect run_command("--points - {zone_31} --no-copy", input) == CommandResult { stdout }
  })
}

test "a column is found under a title that has unseen characters at its ends" {
  file = "\u{feff}\u{feff}Correlation\u{a0},name\t,latitude,longitude,sigma_north,sigma_east\n"
    + "0.9,A,52,5,0.03,0.04\n"
  stdout = "{plan_table_heading}A,637294.3659,5762926.8129,120,26,52,\n"
  with_tool(() => {
    for input in [file, "{correlated_header}\u{a0}\nA,52,5,0.03,0.04,0.9\n"] {
      expect run_job(input, "--plan {zone_31} --no-copy") == CommandResult { stdout }
    }
  })
}

test "a remark may have a line break and fewer commas than a row, or commas alone" {
  file = "{correlated_header},remark\n"
    + "A,52,5,0.03,0.04,-0.6,\"iron pin, rusty, bent,\nsee photos 3, 4, 5\"\n"
    + "B,52,5,0.03,0.04,1,\"photos 1, 2, 3, 4, 5, 6, 7, 8\"\n"
  stdout = table_heading
    + "A,637294.3659,5762926.8129,0.0453,0.0212,120.46,\n"
    + "B,637294.3659,5762926.8129,0.0500,0.0000,51.55,flat\n"
  with_tool(() => {
    expect run_job(file, "{zone_31} --no-copy") == CommandResult { stdout }
  })
}

test "bad rows are all reported, and nothing is printed or copied" {
  file = "{sigmas_header},remark\n"
    + "A,52,5,0.03,0.04,\"two\nlines\"\nB,52,5,-0.03,0.04,\n\nC,52,5,0.03,0.04,\nD,95,5,0.03,0.04,\n"
  stderr = "error-ellipse: line 4: a sigma is negative\n"
    + "error-ellipse: line 7: latitude has to be from -90 to 90 degrees\n"
  with_tool(() => {
    expect run_job(file, zone_31) == CommandResult { exit_code: 1, stderr }
    expect Exec.calls.is_empty()
  })
}

test "a file that's missing, has no points or lacks a column is refused" {
  with_tool(() => {
    arguments = "--points job.csv {zone_31}"
    expect_refusal(arguments, 1, "the file can't be read: \"job.csv\": no such file or folder")
    write_file("job.csv", "{sigmas_header}\n")
    expect_refusal(arguments, 1, "the file has no points")
    write_file(
      "job.csv",
      "name,latitude,longitude,lat_lat,lat_lon,lon_lon\nP1,48.8582,2.2945,4e-14,1e-14,9e-14\n",
    )
    expect_refusal(arguments, 1, "the header lacks the column lon_lat")
  })
}

test "a correlation can't go with a covariance" {
  mixes = "the header mixes columns of a covariance and of sigmas: "
    + "lat_lat, lat_lon, lon_lat, lon_lon, correlation"
  with_tool(() => {
    write_file("job.csv", "{covariance_header},correlation\nA,52,5,4e-14,0,0,9e-14,0.5\n")
    expect_refusal("--points job.csv {zone_31} --no-copy", 1, mixes)
  })
}

test "a file with semicolons or tabs between its cells is refused" {
  file = "name;latitude;longitude;sigma_north;sigma_east\nA;52;5;0,03;0,04\n"
  between = each(";", "\t")
  with_tool(() => {
    result = run_job(file.replace(";", between), zone_31)
    expect result.exit_code == 1 and result.stdout == "" and Exec.calls.is_empty()
    expect result.stderr.contains("the header lacks the column latitude")
  })
}

const swallowed = "a quote may have swallowed the rows below: "
  + "a cell holds a line break and enough commas for a whole row"

test "ditto marks in two rows running are refused" {
  file = "{sigmas_header},remark\nA,52,5,0.03,0.04,iron pin\n"
    + "B,52.001,5,0.03,0.04,\"\nC,52.002,5,0.03,0.04,\"\nD,52.003,5,0.03,0.04,nail\n"
  with_tool(() => {
    write_file("job.csv", file)
    expect_refusal("--points job.csv {zone_31}", 1, "line 3: {swallowed}")
  })
}

test "so are ditto marks in the header and the first row" {
  file = "{sigmas_header},\"\nA,52,5,0.03,0.04,\"\nB,52.001,5,0.03,0.04,nail\n"
  with_tool(() => {
    write_file("job.csv", file)
    expect_refusal("--points job.csv {zone_31} --no-copy", 1, "line 1: {swallowed}")
  })
}
