// A single fix whose covariance is flat, or close to flat.
import server/scenarios { CommandResult, run_command }
import ./helpers {
  AnyLatitude, copied, flat_note, nearly_flat_note, one_sigma_heading, paris, paris_heading,
  with_tool, zone_31,
}

with scenarios

test "a flat covariance is pointed out, and still gives an ellipse" {
  with_tool(() => {
    expect run_command("{paris} --covariance 1e-10 3e-10 3e-10 9e-10") == CommandResult {
      stdout: "{paris_heading}semi-major 2.4654 m, semi-minor 0.0000 m, orientation 63.73 deg\n"
        + flat_note,
      stderr: copied,
    }
  })
}

test "so is one whose variance is too small for a float to hold" {
  covariance =
    each("1e-400 1e-200 1e-200 1", "1.21e-322 1.1e-161 1.1e-161 1", "9e-324 3e-162 3e-162 1")
  with_tool(() => {
    expect run_command("{paris} --covariance {covariance}") == CommandResult {
      stdout: "{paris_heading}semi-major 73352.3484 m, semi-minor 0.0000 m, orientation 90.53 deg\n"
        + flat_note,
      stderr: copied,
    }
  })
}

test "so is one that's close to flat" {
  with_tool(() => {
    expect run_command("{paris} --covariance 1e-10 3e-10 3e-10 9.00001e-10") == CommandResult {
      stdout: "{paris_heading}semi-major 2.4654 m, semi-minor 0.0010 m, orientation 63.73 deg\n"
        + nearly_flat_note,
      stderr: copied,
    }
  })
}

test "a correlation just short of 1 is close to flat, and keeps its minor axis" {
  covariance = "0.01 0.01999996 0.01999996 0.04 --unit arcseconds"
  stdout = "grid position: easting 637294.3659 m, northing 5762926.8129 m\n"
    + one_sigma_heading
    + "semi-major 4.9094 m, semi-minor 0.0048 m, orientation 49.41 deg\n"
    + nearly_flat_note
  with_tool(() => {
    expect run_command("52 5 --covariance {covariance} {zone_31} --no-copy")
      == CommandResult { stdout }
  })
}

test "a covariance whose correlation is exactly 1.00001 is flat" {
  covariance = "0.000001 0.00001700017 0.00001700017 0.000289"
  stdout = "grid position: easting 637294.3659 m, northing 5762926.8129 m\n"
    + one_sigma_heading
    + "semi-major 0.0170 m, semi-minor 0.0000 m, orientation 85.06 deg\n"
    + flat_note
  with_tool(() => {
    expect run_command("52 5 --covariance {covariance} --unit metres {zone_31} --no-copy")
      == CommandResult { stdout }
  })
}

test "an ellipse that's close to flat gets its note even if it's too small for a float to square" {
  with_tool(() => {
    result =
      run_command("48 2 --covariance 1 0.9999999 0.9999999 1 --central-meridian 3 --scale 1e-200")
    expect result.stdout.contains("note: the covariance is close to flat")
  })
}

type SigmaExponent = Int where -600 <= it <= 0

test "the typed correlation decides what's flat or refused, however small the variances are" (
  sigmas: (u8, u8),
  lat_exponent: SigmaExponent,
  lon_exponent: SigmaExponent,
) {
  (x, y) = (Int(sigmas.0) + 1, Int(sigmas.1) + 1)
  with_tool(() => {
    for millionths in [0, 500_000, -999_999, 1_000_000, -1_000_000, 1_000_020, -2_000_000] {
      between = "{x * y * millionths}e{lat_exponent + lon_exponent - 6}"
      covariance = "{x * x}e{2 * lat_exponent} {between} {between} {y * y}e{2 * lon_exponent}"
      result = run_command("{paris} --covariance {covariance}")
      expect result.exit_code == if millionths.abs() > 1_000_000 { 1 } else { 0 }
      expect result.stdout.contains("the covariance is flat") == (millionths.abs() == 1_000_000)
      if millionths == -999_999 { expect result.stdout.contains("is close to flat") }
    }
  })
}

type VarianceExponent = Int where -300 <= it <= 16
type ScaleExponent = Int where -300 <= it <= 0

test "a thin ellipse gets its note at any size" (
  latitude: AnyLatitude,
  exponent: VarianceExponent,
  scale: ScaleExponent,
) {
  grid = "{latitude}e-1 2 --central-meridian 3 --scale 1e{scale}"
  with_tool(() => {
    for entries in [["1", "0.99999", "0.99999", "1"], ["1", "0", "0", "0.000001"]] {
      covariance = entries.map(entry => "{entry}e{exponent}").join(" ")
      expect run_command("{grid} --covariance {covariance}").stdout.contains("is close to flat")
    }
  })
}

test "at a pole the ellipse is a line, however large the longitude's variance is" {
  with_tool(() => {
    result = run_command("90 0 --covariance 1e-18 0 0 1e16 --central-meridian 0 --scale 1")
    expect result.stdout.contains("semi-major 0.0001 m, semi-minor 0.0000 m, orientation 0.00 deg")
    expect result.stdout.contains("note: the covariance is close to flat")
  })
}

test "at a pole, the line runs along the given longitude" {
  stdout = "grid position: easting 500000.0000 m, northing 9997964.9430 m\n"
    + one_sigma_heading
    + "semi-major 0.0320 m, semi-minor 0.0000 m, orientation 150.00 deg\n"
    + nearly_flat_note
  with_tool(() => {
    expect run_command("90 33 --covariance 2.5e-17 0 0 1e-12 --unit radians {zone_31} --no-copy")
      == CommandResult { stdout }
  })
}

test "at a pole, the longitude's variance changes nothing" (
  longitude: i8,
  lat_exponent: VarianceExponent,
  lon_exponent: VarianceExponent,
) {
  with_tool(() => {
    for latitude in [90, -90] {
      start = "{latitude} {longitude} --central-meridian 3 --scale 1 --covariance 1e{lat_exponent}"
      printed = run_command("{start} 0 0 1e{lon_exponent}").stdout
      expect printed.lines()[2] == run_command("{start} 0 0 0").stdout.lines()[2]
      expect printed.contains("is close to flat")
    }
  })
}
