// Reasons to doubt an answer that's given all the same.

pub type Warning =
  | no_correlation(ignored_titles: List<Text>)
  | unit_ignored
  | far_side(line: Int?)  // A single fix has no line.

pub fn Warning.message(self) -> LogLine {
  match self {
    :no_correlation(ignored_titles) => {
      var message: LogLine = "there's no correlation column, so the correlation is taken as 0."
      for at, title in ignored_titles {
        message.add(if at == 0 { " These columns are ignored: " } else { ", " })
        message.add(quoted_line(title))
      }

      message
    }
    :unit_ignored => "sigmas are always in metres, so --unit is ignored"
    :far_side(line) => {
      place: LogLine = if line is some(number) { "line {number}: " } else { "" }
      "{place}the fix is on the far side of the globe, more than 90 degrees of longitude from the central meridian: check the signs of both"
    }
  }
}
