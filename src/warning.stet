// Reasons to doubt an answer that's given all the same: when each is due, and its words.
import ./answer { Answer }
import ./covariance { Unit }
import ./job { Job }

pub type Warning =
  | no_correlation(ignored_titles: List<Text>)
  | unit_ignored
  | far_side(line: Int?)  // A single fix has no line.

pub fn due_for_fix(answer: Answer) -> List<Warning> {
  if answer.is_far_side { [:far_side(none)] } else { [] }
}

// Whether each warning is there once if its rule calls for it, and otherwise not at all.
pub spec fn are_due_for_job(warnings: [Warning], job: Job, given_unit: Unit?) -> Bool {
  header = job.header
  has_sigmas = header.titles.has("sigma_north")
  may_be_misnamed =
    has_sigmas and not header.titles.has("correlation") and header.ignored_titles.size > 0
  is_unit_ignored = has_sigmas and given_unit is some(:degrees | :arcseconds | :radians)
  far_row = job.points.find_where(point => point.answer.is_far_side)
  warnings.size == [may_be_misnamed, is_unit_ignored, far_row is not none].count(is_due => is_due)
    and (not may_be_misnamed or warnings.has(:no_correlation(header.ignored_titles)))
    and (not is_unit_ignored or warnings.has(:unit_ignored))
    and if far_row is some(at) {
      at < job.lines.size and warnings.has(:far_side(job.lines[at]))
    }
}

// `given_unit` is none if --unit was left out.
pub fn due_for_job(job: Job, given_unit: Unit?) -> List<Warning> {
  claim are_due_for_job(result, job, given_unit)

  var warnings = List<Warning>()
  header = job.header
  if header.errors == :sigmas {
    if not header.has(:correlation) and not header.ignored_titles.is_empty() {
      warnings.push(:no_correlation(header.ignored_titles))
    }

    if given_unit is some(unit) and unit != :metres { warnings.push(:unit_ignored) }
  }

  if job.points.find_where(point => point.answer.is_far_side) is some(at) {
    warnings.push(:far_side(job.lines[at]))
  }

  warnings
}

pub fn Warning.message(self) -> LogLine {
  match self {
    :no_correlation(ignored_titles) => {
      var message: LogLine = "there's no correlation column, so the correlation is taken as 0."
      for at, title in ignored_titles {
        message.add(if at == 0 { " These columns are ignored: " } else { ", " })
        message.add(quoted_line(title))
      }

      message
    }
    :unit_ignored => "sigmas are always in metres, so --unit is ignored"
    :far_side(line) => {
      place: LogLine = if line is some(number) { "line {number}: " } else { "" }
      "{place}the fix is on the far side of the globe, more than 90 degrees of longitude from the central meridian: check the signs of both"
    }
  }
}
