// Mistakes in the command line.
import server/scenarios { run_command }
import ./helpers { with_tool, zone_31 }

with scenarios

test "a mistake in the command line is named" {
  (arguments, complaint) = each(
    ("91 0 --covariance 1 0 0 1 --central-meridian 0 --scale 1", "from -90 to 90"),
    ("0 361 --covariance 1 0 0 1 --central-meridian 0 --scale 1", "from -360 to 360"),
    ("0 0 --covariance 1 0 0 1 --central-meridian 0 --scale 0", "--scale: has to be above 0"),
    ("0 0 --covariance 1 0 0 1 --scale 1", "--central-meridian is needed"),
    ("0 0 --covariance 1 0 0 1 --central-meridian 0 --scale 1 --scale 2", "given twice"),
    ("0 0 --covariance nan 0 0 1 --central-meridian 0 --scale 1", "has to be a number"),
    ("0 0 --covariance 1 0 0 inf --central-meridian 0 --scale 1", "has to be a number"),
    ("0 0 --central-meridian 0 --scale 1 --covariance 1 0 1", "--covariance"),
    ("0 0 --central-meridian 0 --scale 1", "--covariance is needed"),
    ("0 --covariance 1 0 0 1 --central-meridian 0 --scale 1", "too few arguments"),
    ("--covariance 1 0 0 1 --central-meridian 0 --scale 1", "too few arguments"),
    ("48.8582 2.2945 --points job.csv {zone_31}", "--points can't be given with"),
    ("48.8582 --points job.csv {zone_31}", "--points can't be given with"),
    ("--covariance 1 0 0 1 --points job.csv {zone_31}", "--points can't be given with"),
    ("--points job.csv --points job.csv {zone_31}", "given twice"),
  )
  with_tool(() => {
    result = run_command(arguments)
    expect result.exit_code == 2 and result.stdout == ""
    expect result.stderr.contains(complaint)
  })
}
