// The ellipse at 95%, for a single fix and for a file.
import server/scenarios { CommandResult, run_command, write_file }
import ../covariance { Unit }
import ../samples { correlated_header }
import ./helpers {
  copied, exact_cases, expect_refusal, flat_note, paris, plan_heading, plan_table_heading, run_job,
  too_large, with_tool, zone_31,
}

with scenarios

test "--plan prints the ellipse at 95%, and copies that line" {
  (arguments, position, annotation, note) = each(
    (
      "{paris} --covariance 4e-14 1e-14 1e-14 9e-14",
      "easting 448251.7952 m, northing 5411932.6777 m",
      "semi-major 58 mm, semi-minor 49 mm, orientation 44 deg (95%)",
      "",
    ),
    (
      "48.8606 2.3376 --covariance 4e-14 6e-14 6e-14 9e-14 {zone_31}",
      "easting 451415.4703 m, northing 5412171.0444 m",
      "semi-major 77 mm, semi-minor 0 mm, orientation 45 deg (95%)",
      flat_note,
    ),
    (
      "-33.8568 151.2151 --covariance 400 -150 -150 900 --unit metres --central-meridian 153 "
        + "--scale 0.9996 --false-easting 500000 --false-northing 10000000",
      "easting 334882.0657 m, northing 6252288.4317 m",
      "semi-major 75103 mm, semi-minor 46340 mm, orientation 104 deg (95%)",
      "",
    ),
  )
  stdout = "grid position: {position}\n{plan_heading}{annotation}\n{note}"
  with_tool(() => {
    expect run_command("{arguments} --plan --no-copy") == CommandResult { stdout }
    expect Exec.calls.is_empty()
    expect run_command("--plan {arguments}") == CommandResult { stdout, stderr: copied }
    expect Exec.stdin_of(0) == annotation
  })
}

test "an orientation that rounds to 180 degrees goes on the plan as 0" {
  arguments = "52 3.4 --covariance 0.0009 0 0 0.0001 --unit metres --plan {zone_31} --no-copy"
  stdout = "grid position: easting 527460.1642 m, northing 5761113.7472 m\n"
    + plan_heading
    + "semi-major 73 mm, semi-minor 24 mm, orientation 0 deg (95%)\n"
  with_tool(() => { expect run_command(arguments) == CommandResult { stdout } })
}

test "all over the globe, a plan's ellipse is the exact one at 95%, rounded" {
  cases = exact_cases()
  exact = cases[each(0..cases.size)]
  with_tool(() => {
    expect run_command("{exact.arguments} --plan").exit_code == 0
    [major, minor, orientation] = Exec.stdin_of(0).words().filter_map(word => word.to_int())
      else panic("there are three whole numbers")

    // The exact axes are written to a micron, which leaves 0.0013 mm of doubt at 95%.
    expect F64(major).is_near(exact.major * 2447.7468306808165, 0.502)
    expect F64(minor).is_near(exact.minor * 2447.7468306808165, 0.502)
    expect [0, 180].any(turn => F64(orientation + turn).is_near(exact.orientation, 0.500001))
  })
}

// Some of these are out of range, too far from the meridian, no covariance, or too large.
test "--plan changes nothing but the ellipse's two lines" (
  fix: (i8, i8),
  factor: (i8, i8, i8),
  exponent: i8,
  unit: Unit,
) {
  (a, b, c) = (Int(factor.0), Int(factor.1), Int(factor.2))
  entries = [a * a, a * b, a * b, b * b + c].map(entry => "{entry}e{exponent / 4}").join(" ")
  arguments = "{fix.0} {fix.1} --covariance {entries} --unit {unit.name} {zone_31}"
  with_tool(() => {
    (plain, plan) = (run_command(arguments), run_command("{arguments} --plan"))
    expect plan.exit_code == plain.exit_code and plan.stderr == plain.stderr
    if plain.exit_code != 0 {
      expect plan.stdout == "" and Exec.calls.is_empty()
      return
    }

    lines = plain.stdout.lines()
    expect plan.stdout
      == plain.stdout.replace("{lines[1]}\n{lines[2]}", "{plan_heading}{Exec.stdin_of(1)}")
    expect Exec.stdin_of(1).ends_with(" deg (95%)") and not plain.stdout.contains("95%")
  })
}

test "with --plan, it's still the axis of one sigma that can be too large" {
  start = "0 0 --central-meridian 0 --scale 1 --unit metres --plan --covariance"
  with_tool(() => {
    expect_refusal("{start} 8.6e29 0 0 0", 1, too_large)
    expect run_command("{start} 8.5e29 0 0 0").exit_code == 0
  })
}

test "with --plan, a file's table and its copy are at 95%" {
  file = "{correlated_header}\n"
    + "A,52,5,0.03,0.04,-0.6\nB,52,5,0.03,0.04,1\n\"Pier 2, north\",52,5,3,4,0.999999\nD,52,5,0,0,0\n"
  stdout = plan_table_heading
    + "A,637294.3659,5762926.8129,111,52,120,\n"
    + "B,637294.3659,5762926.8129,122,0,52,flat\n"
    + "\"Pier 2, north\",637294.3659,5762926.8129,12237,8,52,close to flat\n"
    + "D,637294.3659,5762926.8129,0,0,0,flat\n"
  with_tool(() => {
    expect run_job(file, "--plan {zone_31}") == CommandResult { stdout, stderr: copied }
    expect Exec.stdin_of(0)
      == "A: semi-major 111 mm, semi-minor 52 mm, orientation 120 deg (95%)\n"
        + "B: semi-major 122 mm, semi-minor 0 mm, orientation 52 deg (95%)\n"
        + "Pier 2, north: semi-major 12237 mm, semi-minor 8 mm, orientation 52 deg (95%)\n"
        + "D: semi-major 0 mm, semi-minor 0 mm, orientation 0 deg (95%)"
  })
}

test "a plan's table is rounded once, from the unrounded ellipses" {
  file = "{correlated_header}\n"
    + "Round,52,5,0.008,0.0083,0\nOval,52,5,0.00997,0.01004,0\n"
    + "Once,52,5,0.012,0.009,0.264\nThin,52,2,0.01,0.0001,0.3\n"
  stdout = plan_table_heading
    + "Round,637294.3659,5762926.8129,20,20,0,\n"
    + "Oval,637294.3659,5762926.8129,25,24,88,\n"
    + "Once,637294.3659,5762926.8129,30,20,19,\n"
    + "Thin,431350.2951,5761510.3166,24,0,1,\n"
  with_tool(() => {
    expect run_job(file, "--plan {zone_31} --no-copy") == CommandResult { stdout }
  })
}

test "with --plan, a bad row still stops the table" {
  with_tool(() => {
    write_file("job.csv", "{correlated_header}\nA,52,5,0.03,0.04,-0.6\nB,52,5,-0.03,0.04,0\n")
    expect_refusal("--points job.csv --plan {zone_31}", 1, "line 3: a sigma is negative")
  })
}
