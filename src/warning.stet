// Reasons to doubt an answer that's given all the same.

pub type Warning = no_correlation(ignored_titles: List<Text>)

pub fn Warning.message(self) -> LogLine {
  match self {
    :no_correlation(ignored_titles) => {
      var line: LogLine = "there's no correlation column, so the correlation is taken as 0."
      for at, title in ignored_titles {
        line.add(if at == 0 { " These columns are ignored: " } else { ", " })
        line.add(quoted_line(title))
      }

      line
    }
  }
}
