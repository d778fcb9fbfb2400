// A single fix: its position and ellipse, its copy, and what's refused.
import server/scenarios { CommandResult, run_command }
import ../ellipse { Degrees, Metres }
import ./helpers {
  AnyLatitude, copied, exact_cases, expect_refusal, paris, paris_annotation, paris_heading,
  too_large, with_tool, zone_31,
}

with scenarios

test "the fix and its ellipse are placed on the grid" {
  covariance = each(
    "4e-14 1e-14 1e-14 9e-14",
    "5.184e-7 1.296e-7 1.296e-7 1.1664e-6 --unit arcseconds",
    "1.21847e-17 3.04617e-18 3.04617e-18 2.74156e-17 --unit radians",
  )
  with_tool(() => {
    expect run_command("{paris} --covariance {covariance}")
      == CommandResult { stdout: "{paris_heading}{paris_annotation}\n", stderr: copied }
  })
}

test "a covariance in square metres is along true north and true east" {
  annotation = "semi-major 0.0303 m, semi-minor 0.0195 m, orientation 79.63 deg"
  with_tool(() => {
    expect run_command("{paris} --covariance 0.0004 0.0001 0.0001 0.0009 --unit metres")
      == CommandResult { stdout: "{paris_heading}{annotation}\n", stderr: copied }
  })
}

test "in metres, a pole's ellipse is the one just short of it" (longitude: i8) {
  rest = "{longitude} --covariance 9 -2 -2 1 --unit metres --central-meridian 3 --scale 1"
  with_tool(() => {
    for sign in ["", "-"] {
      at_pole = run_command("{sign}90 {rest}").stdout.lines()
      expect at_pole[2].starts_with("semi-major 3.0777 m, semi-minor 0.7265 m")
        and at_pole.size == 3
      expect at_pole[2] == run_command("{sign}89.9999999 {rest}").stdout.lines()[2]
    }
  })
}

test "negative numbers are read as numbers, and not as options" {
  with_tool(() => {
    result = run_command(
      "-33.45 -70.66 --covariance 4e-10 -3e-10 -3e-10 9e-10 --central-meridian -69 --scale 0.9996 "
        + "--false-easting 500000 --false-northing 10000000"
    )
    expect result.stdout.starts_with(
      "grid position: easting 345713.1543 m, northing 6297592.0284 m\n"
    )
    expect result.stdout.ends_with(
      "\nsemi-major 3.1235 m, semi-minor 1.7151 m, orientation 121.68 deg\n"
    )
  })
}

test "a fix on the far side of a pole gets its position and its ellipse" {
  with_tool(() => {
    result = run_command(
      "-70 -100 --covariance 4e-10 -3e-10 -3e-10 9e-10 --central-meridian 153 --scale 0.9996"
    )
    expect result.stdout.starts_with(
      "grid position: easting 2171217.4669 m, northing -10675853.3191 m\n"
    )
    expect result.stdout.ends_with(
      "\nsemi-major 2.4534 m, semi-minor 1.0095 m, orientation 90.58 deg\n"
    )
  })
}

test "all over the globe, what's printed is the exact answer, rounded" {
  cases = exact_cases()
  exact = cases[each(0..cases.size)]
  with_tool(() => {
    result = run_command(exact.arguments)
    expect result.exit_code == 0
    numbers = result.stdout.words().filter_map(word => word.to_float())
    expect numbers.size == 5

    // That's half of the last digit, and for a position the series' error of 0.02 mm as well.
    expect numbers[0].is_near(exact.easting, 7e-5) and numbers[1].is_near(exact.northing, 7e-5)
    expect numbers[2].is_near(exact.major, 5.1e-5) and numbers[3].is_near(exact.minor, 5.1e-5)
    expect [0.0, 180.0].any(turn => (numbers[4] + turn).is_near(exact.orientation, 5.001e-3))
  })
}

type Shrink = Int where 0 <= it <= 200

test "a scale that makes up for a smaller covariance gives the same ellipse" (shrink: Shrink) {
  covariance = [4, 1, 1, 9].map(entry => "{entry}e{-10 - 2 * shrink}").join(" ")
  with_tool(() => {
    start = "0 0 --central-meridian 0 --scale"
    expect run_command("{start} 1e{shrink} --covariance {covariance}")
      == run_command("{start} 1 --covariance 4e-10 1e-10 1e-10 9e-10")
  })
}

test "the three numbers are copied with their units, and nothing else is" {
  with_tool(() => {
    expect run_command("{paris} --covariance 4e-14 1e-14 1e-14 9e-14").exit_code == 0
    expect Exec.stdin_of(0) == paris_annotation
  })
}

test "--no-copy leaves the clipboard alone" {
  with_tool(() => {
    expect run_command("{paris} --covariance 4e-14 1e-14 1e-14 9e-14 --no-copy")
      == CommandResult { stdout: "{paris_heading}{paris_annotation}\n" }
    expect Exec.calls.is_empty()
  })
}

test "a copy that fails is reported, and the ellipse is still printed" {
  with_tool(clipboard_code: 1, () => {
    result = run_command("{paris} --covariance 4e-14 1e-14 1e-14 9e-14")
    expect result.exit_code == 4 and result.stderr.starts_with("error-ellipse: nothing was copied")
    expect result.stdout == "{paris_heading}{paris_annotation}\n"
  })
}

fn read_back(line: Str) -> (Metres, Metres, Degrees)? {
  ["semi-major", major, "m,", "semi-minor", minor, "m,", "orientation", angle, "deg"] =
    line.split(' ').list() else return none
  (try Metres.read(major), try Metres.read(minor), try Degrees.read(angle))
}

type Exponent = Int where -30 <= it <= 4

test "what's pasted reads back as the printed values" (
  latitude: AnyLatitude,
  longitude: i8,
  factor: (i8, i8, i8),
  exponent: Exponent,
) {
  (a, b, c) = (Int(factor.0), Int(factor.1), Int(factor.2))
  entries = [a * a, a * b, a * b, b * b + c * c].map(entry => "{entry}e{exponent}").join(" ")
  with_tool(() => {
    result = run_command(
      "{latitude}e-1 {longitude}e-1 --covariance {entries} --central-meridian 3 --scale 0.9996"
    )
    expect result.exit_code == 0
    (major, minor, orientation) = read_back(Exec.stdin_of(0)) else panic("it can't be read back")
    expect read_back(result.stdout.lines()[2]) == (major, minor, orientation)
    expect 0 <= minor <= major and 0 <= orientation < 180
    if a == 0 or c == 0 {
      expect minor == 0 and result.stdout.contains("the covariance is flat")
    }
  })
}

test "what can't be a covariance is refused" {
  with_tool(() => {
    expect_refusal(
      "{paris} --covariance 4 1 2 9",
      1,
      "the covariance isn't symmetric: its second and third entries differ",
    )
    expect_refusal("{paris} --covariance -4 1 1 9", 1, "the covariance has a negative variance")
    expect_refusal("{paris} --covariance 4 1 1 -9", 1, "the covariance has a negative variance")
    expect_refusal(
      "{paris} --covariance 4 7 7 9",
      1,
      "the covariance has a negative variance along some direction: its correlation is beyond 1 or -1",
    )
  })
}

test "a covariance that's only nearly symmetric is refused" {
  with_tool(
    () => expect_refusal(
      "52 5 --covariance 4e-14 1e-14 1.0000001e-14 9e-14 --unit degrees {zone_31} --no-copy",
      1,
      "the covariance isn't symmetric: its second and third entries differ",
    )
  )
}

test "a fault in the covariance is refused even if it's too small for a float to show" {
  (covariance, fault) = each(
    ("-1e-999 0 0 1", "has a negative variance"),
    ("1 0 0 -1e-999", "has a negative variance"),
    ("1 0.1 0.10000000000000000001 1", "isn't symmetric: its second and third entries differ"),
    ("1 1e-999 -1e-999 1", "isn't symmetric: its second and third entries differ"),
  )
  with_tool(() => expect_refusal("{paris} --covariance {covariance}", 1, "the covariance {fault}"))
}

type Zeros = Int where 0 <= it <= 40
type AnyExponent = Int where -1100 <= it <= 0

// Writes digits × 10^exponent with some more digits, which are zeros but for the last.
fn with_last_digit(digits: i8, exponent: Int, zeros: Zeros, last: Int) -> Text {
  "{digits}.{"0".repeat(zeros)}{last}e{exponent}"
}

test "symmetry and signs are judged on the entries as they're typed, however long or small" (
  entry: i8,
  exponent: AnyExponent,
  zeros: Zeros,
) {
  plain = "{entry}e{exponent}"
  same = with_last_digit(entry, exponent, zeros, 0)
  other = with_last_digit(entry, exponent, zeros, 1)
  with_tool(() => {
    for (covariance, is_refused) in [
      ("200 {plain} {same} 200", false),
      ("200 {plain} {other} 200", true),
      ("200 {other} {plain} 200", true),
      ("{plain} 0 0 200", entry < 0),
      ("200 0 0 {plain}", entry < 0),
      ("0 {plain} {plain} 200", entry != 0),
      ("200 {plain} {plain} -0", entry != 0),
    ] {
      result = run_command("{paris} --covariance {covariance}")
      expect result.exit_code == if is_refused { 1 } else { 0 }
      expect result.stdout.is_empty() == is_refused
    }
  })
}

test "a fix on the equator that's just over 60 degrees from the central meridian is refused" {
  with_tool(
    () => expect_refusal(
      "0 63.5 --covariance 4e-14 0 0 9e-14 --unit degrees {zone_31} --no-copy",
      1,
      "the fix is more than 60 degrees of arc from the central meridian",
    )
  )
}

test "an answer that would be wrong or infinite is refused" {
  with_tool(() => {
    expect_refusal(
      "0 90 --covariance 1 0 0 1 --central-meridian 0 --scale 1",
      1,
      "the fix is more than 60 degrees of arc from the central meridian",
    )
    expect_refusal("{paris} --covariance 1e308 0 0 1e308", 1, too_large)
    expect_refusal("{paris} --covariance 1 0 0 1 --false-northing 1e308", 1, too_large)
    expect_refusal(
      "0 0 --covariance 1 0 0 1 --central-meridian 0 --scale 1 --false-easting -1e15",
      1,
      too_large,
    )
    expect_refusal("0 0 --covariance 0 0 0 0 --central-meridian 0 --scale 1e308", 1, too_large)
  })
}
