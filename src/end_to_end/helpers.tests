// The tests in this folder run the real main on a simulated machine. These are their helpers, and
// the words that they expect. The ellipses that they expect are from reference/exact.py.
import exec { Script }
import server/scenarios { CommandResult, run_command, write_file }
import ../main

with scenarios

pub const zone_31 = "--central-meridian 3 --scale 0.9996 --false-easting 500000"
pub const paris = "48.8582 2.2945 {zone_31}"

pub const one_sigma_heading = "error ellipse (one sigma, oriented clockwise from grid north):\n"
pub const plan_heading = "error ellipse (95%, oriented clockwise from grid north):\n"

pub const paris_heading =
  "grid position: easting 448251.7952 m, northing 5411932.6777 m\n{one_sigma_heading}"

pub const paris_annotation = "semi-major 0.0239 m, semi-minor 0.0202 m, orientation 43.77 deg"

pub const flat_note =
  "note: the covariance is flat along some direction, so the semi-minor axis is zero\n"

pub const nearly_flat_note =
  "note: the covariance is close to flat along some direction, so the ellipse is nearly a line\n"

pub const table_heading =
  "name,easting_m,northing_m,semi_major_m,semi_minor_m,orientation_deg,note\n"

pub const plan_table_heading =
  "name,easting_m,northing_m,semi_major_95_mm,semi_minor_95_mm,orientation_deg,note\n"

pub const copied = "copied the semi-axes and orientation to the clipboard\n"
pub const too_large = "the ellipse or the grid position is too large to write down"

pub const warning_start = "error-ellipse: warning: "
pub const unit_warning = "{warning_start}sigmas are always in metres, so --unit is ignored\n"

pub fn no_correlation_warning(titles: Str) -> Text {
  "{warning_start}there's no correlation column, so the correlation is taken as 0. "
    + "These columns are ignored: {titles}\n"
}

pub fn far_side_warning(place: Str) -> Text {
  "{warning_start}{place}the fix is on the far side of the globe, more than 90 degrees of longitude "
    + "from the central meridian: check the signs of both\n"
}

// Runs a scene on a desktop whose clipboard program exits with `clipboard_code`.
pub fn with_tool(clipboard_code: Int = 0, scene: fn()) {
  scenarios.run(main.main, autostart: false, settings: ["DISPLAY=:0"], () => {
    Exec.only_scripts = true
    Exec.register("xclip", Script { code: clipboard_code, steps: [:read_to_end] })
    scene()
  })
}

pub fn run_job(file: Str, options: Str) -> CommandResult {
  write_file("job.csv", file)
  run_command("--points job.csv {options}")
}

pub fn expect_refusal(arguments: Str, exit_code: Int, message: Str) {
  expect run_command(arguments) == CommandResult { exit_code, stderr: "error-ellipse: {message}\n" }
  expect Exec.calls.is_empty()
}

pub type AnyLatitude = Int where -900 <= it <= 900  // In tenths of a degree.

// The ellipse is of one sigma. Its lengths are in metres, and its orientation in degrees.
pub data ExactCase {
  arguments: Str,
  easting: F64,
  northing: F64,
  major: F64,
  minor: F64,
  orientation: F64,
}

const exact_lines: Str = embed "../../reference/cases.txt"

pub fn exact_cases() -> List<ExactCase> {
  exact_lines.lines().map(line => {
    (arguments, some(answer)) = line.cut('|') else panic("a case has a bar")
    [easting, northing, major, minor, orientation] =
      answer.words().filter_map(word => word.to_float()) else panic("a case has five numbers")
    ExactCase { arguments, easting, northing, major, minor, orientation }
  })
}
