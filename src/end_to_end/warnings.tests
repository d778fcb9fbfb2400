// Each warning is given just when its rule says, and changes nothing else.
import server/scenarios { CommandResult, run_command, write_file }
import ../samples { correlated_header, covariance_header, sigmas_header }
import ./helpers {
  far_side_warning, no_correlation_warning, one_sigma_heading, plan_table_heading, run_job,
  table_heading, unit_warning, warning_start, with_tool, zone_31,
}

with scenarios

// Returns the run's warnings, which have to be the same with or without --plan and --no-copy.
fn warnings_of(arguments: Str) -> List<Text> {
  runs = ["", " --plan", " --no-copy", " --plan --no-copy"].map(flags => {
    lines = run_command("{arguments}{flags}").stderr.lines().map(line => "{line}\n")
    lines.filter(line => line.starts_with(warning_start))
  })

  expect runs.all(warnings => warnings == runs[0])
  runs[0]
}

// The exit code, the output and what's copied, none of which a warning may change.
fn outcome_of(arguments: Str) -> (Int, Text, Text?) {
  earlier_copies = Exec.calls.size
  result = run_command(arguments)
  is_copied = Exec.calls.size > earlier_copies
  (result.exit_code, result.stdout, if is_copied { Exec.stdin_of(earlier_copies) } else { none })
}

table ErrorsAs | header: Str       | cells: Str {
  matrix       | covariance_header | "4e-4,1e-4,1e-4,9e-4"
  sigmas       | sigmas_header     | "0.03,0.04"
  correlated   | correlated_header | "0.03,0.04,0.9"
}

test "a correlation under another name isn't used, and gets a warning" {
  title = each("corr", "rho")
  file = "{sigmas_header},{title}\nA,52,5,0.03,0.04,0.9\n"
  with_tool(() => {
    expect run_job(file, "--plan {zone_31} --no-copy") == CommandResult {
      stdout: "{plan_table_heading}A,637294.3659,5762926.8129,98,73,88,\n",
      stderr: no_correlation_warning("\"{title}\""),
    }
  })
}

table OtherTitle | typed: Str       | listed: Str? {
  empty          | ""               | none
  blank          | " \t\u{a0}"      | none
  plain          | "Corr"           | `"Corr"`
  padded         | "\u{a0}Höhe m\t" | `"Höhe m"`
  two_lines      | "\"a,\nb\""      | `"a,\x0ab"`
}

test "a warning lists the ignored titles just when one of them could be the correlation's" (
  errors: ErrorsAs,
  others: List<OtherTitle>,
  is_refused: Bool,
) {
  row = "A,{if is_refused { 95 } else { 52 }},5,{errors.cells}\n"
  titles = others.map(other => "{other.typed},").join("")
  listed = others.filter_map(other => other.listed)
  with_tool(() => {
    write_file("plain.csv", "{errors.header}\n{row}")
    write_file("job.csv", "{titles}{errors.header}\n{"0.5,".repeat(others.size)}{row}")
    expect outcome_of("--points job.csv {zone_31}") == outcome_of("--points plain.csv {zone_31}")

    warnings = warnings_of("--points job.csv {zone_31}")
    if errors == :sigmas and not listed.is_empty() and not is_refused {
      expect warnings == [no_correlation_warning(listed.join(", "))]
    } else {
      expect warnings.is_empty()
    }
  })
}

test "sigmas stay in metres, and a --unit that says otherwise gets a warning" {
  stdout = "{plan_table_heading}A,637294.3659,5762926.8129,5,2,88,\n"
  with_tool(() => {
    expect run_job(
      "{sigmas_header}\nA,52,5,0.001,0.002\n",
      "--plan --unit arcseconds {zone_31} --no-copy",
    ) == CommandResult { stdout, stderr: unit_warning }
  })
}

test "a --unit is either the one that's used, or gets a warning" {
  (errors, unit) = (each(ErrorsAs.all), each("", "degrees", "arcseconds", "radians", "metres"))
  arguments = "--points job.csv {zone_31}" + if unit == "" { "" } else { " --unit {unit}" }
  with_tool(() => {
    write_file("job.csv", "{errors.header}\nA,52,5,{errors.cells}\n")
    is_as_metres = outcome_of(arguments) == outcome_of("--points job.csv {zone_31} --unit metres")
    expect is_as_metres == (errors != :matrix or unit == "metres")
    expect warnings_of(arguments)
      == if is_as_metres and unit is not "" | "metres" { [unit_warning] } else { List<Text>() }

    write_file("job.csv", "{errors.header}\nA,95,5,{errors.cells}\n")
    expect warnings_of(arguments).is_empty()
  })
}

test "a fix on the far side is projected, and gets a warning" {
  start = "40.7 -74 --covariance 0.0004 0 0 0.0001 --unit metres --scale 0.9996 "
    + "--false-easting 500000 --no-copy --central-meridian"
  stdout = "grid position: easting -2132940.5021 m, northing 15000048.1448 m\n"
    + one_sigma_heading
    + "semi-major 0.0217 m, semi-minor 0.0109 m, orientation 158.59 deg\n"
  with_tool(() => {
    expect run_command("{start} 75") == CommandResult { stdout, stderr: far_side_warning("") }
    expect run_command("{start} -75").stderr == ""
  })
}

test "a file gets one warning, for its first row on the far side" {
  file = "{sigmas_header}\nA,40.7,-74,0.02,0.01\nB,40.7,74,0.02,0.01\nC,40.8,74,0.02,0.01\n"
  stdout = table_heading
    + "A,584482.3523,4505935.8694,0.0200,0.0100,179.35,\n"
    + "B,3132940.5021,15000048.1448,0.0217,0.0109,21.41,\n"
    + "C,3128534.6362,14988822.7383,0.0217,0.0109,21.45,\n"
  with_tool(() => {
    expect run_job(file, "--central-meridian -75 --scale 0.9996 --false-easting 500000 --no-copy")
      == CommandResult { stdout, stderr: far_side_warning("line 3: ") }
  })
}

test "the far side starts just past 90 degrees of longitude, the shorter way round" {
  (near, far, meridian) = each(
    ("92.999999999", "93.000000001", 3),
    ("-86.999999999", "-87.000000001", 3),
    ("-93.000000001", "-92.999999999", 177),
    ("-270.000000001", "-269.999999999", 360),
    ("89.999999999", "90.000000001", -360),
  )
  rest = "--covariance 1 0 0 1 --central-meridian {meridian} --scale 1"
  with_tool(() => {
    for latitude in [-31, 90] {
      expect warnings_of("{latitude} {near} {rest}").is_empty()
      expect warnings_of("{latitude} {far} {rest}") == [far_side_warning("")]
    }

    // On the equator it's refused, as too far from the meridian.
    expect warnings_of("0 {far} {rest}").is_empty()
  })
}

type WholeLongitude = Int where -360 <= it <= 360
type WholeLongitudes = List<WholeLongitude> where 1 <= it.size <= 4

// A fix is half a degree nearer to zero than it's drawn, so that none is exactly 90 degrees away.
fn longitude_near(drawn: WholeLongitude) -> F64 {
  F64(drawn) + if drawn > 0 { -0.5 } else { 0.5 }
}

test "the far side gets its warning, however the longitudes are written" (
  drawn: WholeLongitudes,
  meridian: WholeLongitude,
  is_refused: Bool,
) {
  grid = "--central-meridian {meridian} --scale 1"
  variance = if is_refused { -1 } else { 1 }
  with_tool(() => {
    var file = "{covariance_header}\n", first_warning = List<Text>()
    for longitude in drawn.map(longitude_near) {
      is_warned = (longitude - F64(meridian)).to_radians().cos() < 0.0 and not is_refused
      expect warnings_of("52 {longitude} --covariance {variance} 0 0 1 {grid}")
        == if is_warned { [far_side_warning("")] } else { List<Text>() }

      file += "\n"
      if is_warned and first_warning.is_empty() {
        first_warning.push(far_side_warning("line {file.count("\n") + 1}: "))
      }

      file += "P,52,{longitude},1,0,0,1\n"
    }

    write_file("job.csv", "{file}Last,52,{meridian},{variance},0,0,1\n")
    expect warnings_of("--points job.csv {grid}") == first_warning
  })
}

test "a file may get all three warnings, and still gets them if the copy fails" {
  file = "rho,{sigmas_header}\n0.9,A,52,-175,0.03,0.04\n"
  stderr = no_correlation_warning(`"rho"`) + unit_warning + far_side_warning("line 2: ")
  with_tool(clipboard_code: 1, () => {
    result = run_job(file, "--unit radians {zone_31}")
    expect result.exit_code == 4
    expect result.stderr.starts_with("{stderr}error-ellipse: nothing was copied")
  })
}

test "blanks in the header and above it leave a warning's title and line as they should be" {
  file = "\t\u{a0}\n\t\"name\"\u{a0},latitude,longitude,sigma_north,sigma_east,Code\n"
    + "A,52,5,0.02,0.01,nail\nB,52,-175,0.02,0.01,peg\n"
  stdout = table_heading
    + "A,637294.3659,5762926.8129,0.0200,0.0100,178.42,\n"
    + "B,362705.6341,14233003.0731,0.0200,0.0100,178.42,\n"
  stderr = no_correlation_warning(`"Code"`) + unit_warning + far_side_warning("line 4: ")
  with_tool(() => {
    expect run_job(file, "--unit radians {zone_31} --no-copy") == CommandResult { stdout, stderr }
  })
}

test "a huge ellipse is printed with no warning" {
  arguments = "52 5 --covariance 1e4 0 0 1e4 {zone_31}"
  with_tool(() => {
    expect run_command(arguments).exit_code == 0
    expect warnings_of(arguments).is_empty()
  })
}
