import cli
import io
import user
import ./answer { Answer, NoAnswer, is_off_the_grid }
import ./covariance { Covariance, Invalid, Matrix, Unit }
import ./ellipse { propagate }
import ./job { Job }
import ./job_report
import ./options { Options }
import ./projection { Fix, Latitude, Longitude, Projection, Scale }
import ./report { Report, Style }
import ./warning { Warning }

const exit_refused: u8 = 1
const exit_output_lost: u8 = 3
const exit_not_copied: u8 = 4

// The matrix that the user typed. The claims read it apart from `Options.input`, to catch a slip
// there.
spec fn typed_matrix(options: Options) -> Matrix? {
  entries = try options.covariance
  Matrix { lat_lat: entries.0, lat_lon: entries.1, lon_lat: entries.2, lon_lon: entries.3 }
}

fn work_out_fix(fix: Fix, matrix: Matrix, options: Options) -> Answer {
  claim if matrix.must_be_refused() { fails Invalid }
  claim if matrix.is_ordinary() { succeeds or is_off_the_grid() }

  Answer(options.grid(), fix, Covariance(matrix, options.covariance_unit()))
}

fn complain(message: LogLine) { Log.line("error-ellipse: {message}") }

fn warn(doubt: Warning) { complain("warning: {doubt.message()}") }

fn stop(exit_code: u8, message: LogLine) -> u8 {
  complain(message)
  exit_code
}

spec fn is_single_fix() -> Bool {
  every cli.read<Options>(_, _, _, _, _) returned options { options.points is none }
}

spec fn asked_style() -> Style {
  if any cli.read<Options>(_, _, _, _, _) returned options { options.plan } {
    :plan
  } else {
    :one_sigma
  }
}

// A fix's output gives the ellipse that was worked out, at 95% just when that was asked for. It
// says which it gives, and if it's flat or close to flat.
claim before io.write_stdout(printed) {
  if is_single_fix() {
    last propagate returned ellipse
      and report.tells_style(printed, asked_style())
      and report.tells_flatness(printed, ellipse.flatness)
      and report.ellipse_line(printed)?.utf8() is some(line)
      and report.read_back(line) == report.reading_of(ellipse, asked_style())
  }
}

// That ellipse is flat if the user's covariance is singular, and not if it's short of that.
claim before io.write_stdout(_) {
  every cli.read<Options>(_, _, _, _, _) returned options {
    if typed_matrix(options) is some(matrix) {
      last propagate returned ellipse
        and if matrix.is_flat() {
          ellipse.flatness == :flat
            and ellipse.one_sigma.semi_minor == 0
            and ellipse.plan.semi_minor == 0
        } else {
          ellipse.flatness != :flat or not matrix.is_short_of_flat()
        }
    }
  }
}

// What's copied is the whole line on which the ellipse has been printed, letter for letter.
claim before user.any_copy(copied) {
  if is_single_fix() {
    io.printed() is some(printed) and report.ellipse_line(printed) == copied.bytes
  }
}

// It reads back as exactly the ellipse that was worked out.
claim before user.any_copy(copied) {
  if is_single_fix() {
    last propagate returned ellipse
      and report.read_back(copied) == report.reading_of(ellipse, asked_style())
  }
}

// A job's table has the points that were worked out, in order, and nothing else.
claim before io.write_stdout(printed) {
  is_single_fix()
    or (last Job.new returned worked_out
      and job_report.is_table_of(printed, worked_out.points, asked_style()))
}

// Its copy has the names and ellipses of the table that has been printed.
claim before user.any_copy(copied) {
  is_single_fix()
    or (last Job.new returned worked_out
      and io.printed() is some(printed)
      and job_report.is_table_of(printed, worked_out.points, asked_style())
      and job_report.is_copy_of(copied, worked_out.points, asked_style()))
}

// The points come from the whole file, with the command line's unit and grid.
claim before Job.new(file, unit, grid) {
  last io.Reader.read_all returned contents
    and contents == file
    and every cli.read<Options>(_, _, _, _, _) returned options {
      unit == options.covariance_unit() and identical(grid, options.grid())
    }
}

// By the time a job's table is printed, its warnings have been given, and no others.
claim before io.write_stdout(_) {
  is_single_fix()
    or (last Job.new returned worked_out
      and last warning.due_for_job returned warnings
      and every cli.read<Options>(_, _, _, _, _) returned options {
        warning.are_due_for_job(warnings, worked_out, options.unit)
      }
      and warn.calls.size == warnings.size
      and every due in warnings {
        any warn(given) returned _ { given == due }
      })
}

// A single fix has had a warning just when it's on the far side.
claim before io.write_stdout(_) {
  every cli.read<Options>(_, _, _, _, _) returned options {
    if options.latitude is some(latitude) and options.longitude is some(longitude) {
      is_far_side = options.grid().is_far_side(Fix { latitude, longitude })
      warn.calls.size == if is_far_side { 1 } else { 0 }
        and every warn(given) returned _ { given == :far_side(none) }
    }
  }
}

// No warning comes later than that.
claim before warn(_) { io.write_stdout never called }

// The claims here see every way to print and to copy. `cli` only prints the help.
claim never uses programs except [user.any_copy]
claim never uses Stdout except [io.write_stdout, cli.read, cli.report]

fn main() -> u8 {
  // The claims below start from the command line, so they'd say nothing if it weren't read.
  claim cli.read<Options>(_, _, _, _, _) called

  // What can't be a covariance is refused, with nothing printed and nothing copied.
  claim every cli.read<Options>(_, _, _, _, _) returned options {
    if typed_matrix(options) is some(matrix) and matrix.must_be_refused() {
      result == 1 and io.write_stdout never called and user.any_copy never called
    }
  }

  // Nor does a mistake in the command line, or any other refusal, print or copy an ellipse.
  claim if result == 1 or result == 2 {
    io.write_stdout never called and user.any_copy never called
  }

  // A warning never stands in the way of the ellipse, and a run that's refused gets none.
  claim after warn(_) returned _ { io.write_stdout called }
  claim if result == 1 or result == 2 { warn never called }

  claim before io.write_stdout(_) { not is_single_fix() or work_out_fix returned _ }

  // A file with a bad row is refused, and any other gets its table.
  claim after cli.read<Options>(_, _, _, _, _) returned options {
    options.points is none or result == 1 or Job.new returned _
  }

  claim if Job.new failed _ { result == 1 }
  claim after Job.new returned _ { io.write_stdout called }
  claim io.write_stdout.calls.size <= 1 and user.any_copy.calls.size <= 1

  // A valid covariance gets its ellipse, flat or not.
  claim after cli.read<Options>(_, _, _, _, _) returned options {
    if typed_matrix(options) is some(matrix) and matrix.is_ordinary() {
      is_off_the_grid() or io.write_stdout called
    }
  }

  // Once the ellipse is printed, the copy is tried, unless --no-copy ruled that out.
  claim after cli.read<Options>(_, _, _, _, _) returned options {
    options.no_copy or not (io.write_stdout returned _) or user.any_copy called
  }

  // It only exits with 0 if the copy was made, unless --no-copy ruled that out.
  claim after cli.read<Options>(_, _, _, _, _) returned options {
    if options.no_copy {
      user.any_copy never called
    } else {
      result != 0 or user.any_copy returned true
    }
  }

  options = cli.read<Options>("error-ellipse", reject_repeats: true) catch e {
    return cli.report(e)
  }

  (warnings, printed, copied) = match options.input() {
    :points_file(file) => {
      contents = io.reader_or_stdin(file.path()).read_all() catch e {
        return stop(exit_refused, "the file can't be read: {e}")
      }

      worked_out = Job(contents, options.covariance_unit(), options.grid()) catch refusal {
        for message in refusal.messages() { complain(message) }
        return exit_refused
      }

      (
        warning.due_for_job(worked_out, options.unit),
        job_report.printed(worked_out.points, options.style()),
        job_report.copied(worked_out.points, options.style()),
      )
    }
    :single_fix(fix, matrix) => {
      answer = work_out_fix(fix, matrix, options) catch e {
        return stop(exit_refused, match e {
          Invalid(reason) => reason.message
          NoAnswer(reason) => reason.message
        })
      }

      fix_report = Report(answer, options.style())
      (warning.due_for_fix(answer), fix_report.text(), fix_report.annotation)
    }
  }

  for at, doubt in warnings {
    invariant warn.calls.size == at
    invariant every due in warnings[..at] {
      any warn(given) returned _ { given == due }
    }

    warn(doubt)
  }

  io.write_stdout(printed) catch e { return stop(exit_output_lost, "the output was lost: {e}") }

  if options.no_copy { return 0 }

  // The clipboard may still hold the last fix's ellipse, so a failure here has to be noticed.
  if not user.any_copy(copied) {
    return stop(
      exit_not_copied,
      "nothing was copied: that needs a desktop, and on Linux wl-copy, xclip or xsel (see --no-copy)",
    )
  }

  Log.line("copied the semi-axes and orientation to the clipboard")
  0
}
