// A run on the fix and the covariance that the command line gives.
import ./answer { Answer, NoAnswer, is_off_the_grid }
import ./covariance { Covariance, Invalid, Matrix }
import ./ellipse { propagate }
import ./options { Options }
import ./output { Output, Refused }
import ./projection { Fix }
import ./report { Report }
import ./warning

pub fn output(fix: Fix, matrix: Matrix, options: Options) -> Output {
  // What can't be a covariance is refused, and a valid one gets its ellipse, flat or not.
  claim if matrix.must_be_refused() { fails and Covariance.new failed _ }
  claim if matrix.is_ordinary() { succeeds or is_off_the_grid() }

  // What's printed gives the ellipse that was worked out, at 95% just when that was asked for. It
  // says which it gives, and if it's flat or close to flat.
  claim if succeeds {
    last propagate returned ellipse
      and report.tells_style(result.printed, options.style())
      and report.tells_flatness(result.printed, ellipse.flatness)
      and report.ellipse_line(result.printed)?.utf8() is some(line)
      and report.read_back(line) == report.reading_of(ellipse, options.style())
  }

  // That ellipse is flat if the user's covariance is singular, and not if it's short of that.
  claim if succeeds {
    last propagate returned ellipse
      and if matrix.is_flat() {
        ellipse.flatness == :flat
          and ellipse.one_sigma.semi_minor == 0
          and ellipse.plan.semi_minor == 0
      } else {
        ellipse.flatness != :flat or not matrix.is_short_of_flat()
      }
  }

  // What's copied is the whole line on which the ellipse is printed, letter for letter.
  claim if succeeds { report.ellipse_line(result.printed) == result.copied.bytes }

  // It reads back as exactly the ellipse that was worked out.
  claim if succeeds {
    last propagate returned ellipse
      and report.read_back(result.copied) == report.reading_of(ellipse, options.style())
  }

  // There's a warning just when the fix is on the far side.
  claim if succeeds {
    if options.grid().is_far_side(fix) {
      result.warnings is [:far_side(none)]
    } else {
      result.warnings.is_empty()
    }
  }

  answer = Answer(options.grid(), fix, Covariance(matrix, options.covariance_unit())) catch e {
    reason: LogLine = match e {
      Invalid(invalid) => invalid.message
      NoAnswer(why) => why.message
    }

    fail Refused { reasons: [reason] }
  }

  fix_report = Report(answer, options.style())
  Output {
    warnings: warning.due_for_fix(answer),
    printed: fix_report.text(),
    copied: fix_report.annotation,
  }
}
