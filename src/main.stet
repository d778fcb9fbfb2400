// Reads the command line, and delivers the run's output. The claims here hold for every run. What's
// in the output is promised in single_fix.stet for a fix, and in points_file.stet for a file.
import cli
import io
import user
import ./options { Options }
import ./output { Output }
import ./points_file
import ./single_fix
import ./warning { Warning }

const exit_refused: u8 = 1
const exit_output_lost: u8 = 3
const exit_not_copied: u8 = 4

// The output is worked out from the command line as it was read.
claim before output_for(given) {
  last cli.read<Options>(_, _, _, _, _) returned options and identical(given, options)
}

// What's printed is that output's text.
claim before io.write_stdout(printed) {
  last output_for returned output and printed == output.printed.bytes
}

// What's copied is that output's copy, and its text has been printed by then.
claim before user.any_copy(copied) {
  last output_for returned output
    and copied == output.copied
    and io.printed() == output.printed.bytes
}

// By the time it's printed, its warnings have been given, and no others.
claim before io.write_stdout(_) {
  last output_for returned output
    and warn.calls.size == output.warnings.size
    and every due in output.warnings {
      any warn(given) returned _ { given == due }
    }
}

// No warning comes later than that.
claim before warn(_) { io.write_stdout never called }

// The claims here see every way to print and to copy. `cli` only prints the help.
claim never uses programs except [user.any_copy]
claim never uses Stdout except [io.write_stdout, cli.read, cli.report]

fn main() -> u8 {
  // The claims below start from the command line, so they'd say nothing if it weren't read.
  claim cli.read<Options>(_, _, _, _, _) called

  // A run is either refused, or has its output printed.
  claim after cli.read<Options>(_, _, _, _, _) returned _ { output_for called }
  claim if output_for failed _ { result == 1 }
  claim after output_for returned _ { io.write_stdout called }
  claim io.write_stdout.calls.size <= 1 and user.any_copy.calls.size <= 1

  // A refusal, or a mistake in the command line, prints no ellipse and copies nothing.
  claim if result == 1 or result == 2 {
    io.write_stdout never called and user.any_copy never called
  }

  // A warning never stands in the way of the ellipse, and a run that's refused gets none.
  claim after warn(_) returned _ { io.write_stdout called }
  claim if result == 1 or result == 2 { warn never called }

  // Once the ellipse is printed, the copy is tried, unless --no-copy ruled that out.
  claim after cli.read<Options>(_, _, _, _, _) returned options {
    options.no_copy or not (io.write_stdout returned _) or user.any_copy called
  }

  // It only exits with 0 if the copy was made, unless --no-copy ruled that out.
  claim after cli.read<Options>(_, _, _, _, _) returned options {
    if options.no_copy {
      user.any_copy never called
    } else {
      result != 0 or user.any_copy returned true
    }
  }

  options = cli.read<Options>("error-ellipse", reject_repeats: true) catch e {
    return cli.report(e)
  }

  output = output_for(options) catch refused {
    for reason in refused.reasons { complain(reason) }
    return exit_refused
  }

  give_warnings(output.warnings)
  io.write_stdout(output.printed) catch e {
    return stop(exit_output_lost, "the output was lost: {e}")
  }

  if options.no_copy { 0 } else { copy_to_clipboard(output.copied) }
}

fn output_for(options: Options) -> Output {
  // A single fix gets just what single_fix.stet promises, for the numbers that were typed.
  claim if options.input() is :single_fix(fix, matrix) {
    if succeeds {
      last single_fix.output(fix, matrix, options) returned output and identical(result, output)
    } else {
      single_fix.output(fix, matrix, options) failed _
    }
  }

  // A file gets just what points_file.stet promises.
  claim if options.input() is :points_file(file) {
    if succeeds {
      last points_file.output(file, options) returned output and identical(result, output)
    } else {
      points_file.output(file, options) failed _
    }
  }

  match options.input() {
    :single_fix(fix, matrix) => single_fix.output(fix, matrix, options)
    :points_file(file) => points_file.output(file, options)
  }
}

fn give_warnings(warnings: [Warning]) {
  for at, doubt in warnings {
    invariant warn.calls.size == at

    warn(doubt)
  }
}

// Returns the exit code.
fn copy_to_clipboard(text: Str) -> u8 {
  // The clipboard may still hold the last fix's ellipse, so a failure here has to be noticed.
  if not user.any_copy(text) {
    return stop(
      exit_not_copied,
      "nothing was copied: that needs a desktop, and on Linux wl-copy, xclip or xsel (see --no-copy)",
    )
  }

  Log.line("copied the semi-axes and orientation to the clipboard")
  0
}

fn warn(doubt: Warning) { complain("warning: {doubt.message()}") }

fn stop(exit_code: u8, message: LogLine) -> u8 {
  complain(message)
  exit_code
}

fn complain(message: LogLine) { Log.line("error-ellipse: {message}") }
