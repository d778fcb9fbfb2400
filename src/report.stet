// The text that the surveyor reads.
part proofs/report

import ./answer { Answer }
import ./ellipse { Degrees, Ellipse, Flatness, Metres }

// The annotation is made once, and is both printed and copied, so the two can't differ.
pub type Report { position: Text, pub readonly annotation: Text, pub readonly flatness: Flatness }
  claim not @position.has('\n') and not @annotation.has('\n')

// Reads pasted text, for the claims. It's none unless that's just the three numbers, each between
// its label and its unit.
pub fn read_back(pasted: Str) -> (Metres, Metres, Degrees)? {
  ["semi-major", major, "m,", "semi-minor", minor, "m,", "orientation", angle, "deg"] =
    pasted.split(' ').list() else return none
  (try Metres.read(major), try Metres.read(minor), try Degrees.read(angle))
}

// The same, for claims on many lines at once, which can't suppose that `read_back` returns.
pub spec fn reads_as(pasted: [u8], ellipse: Ellipse) -> Bool {
  words = pasted.parts(' ')
  words.size == 9
    and words == [
      "semi-major",
      words[1],
      "m,",
      "semi-minor",
      words[4],
      "m,",
      "orientation",
      words[7],
      "deg",
    ]
    and is_length(words[1], ellipse.semi_major)
    and is_length(words[4], ellipse.semi_minor)
    and is_angle(words[7], ellipse.orientation)
}

pub spec fn is_length(word: [u8], length: Metres) -> Bool {
  word.utf8() is some(text) and Metres.read(text) == length
}

pub spec fn is_angle(word: [u8], angle: Degrees) -> Bool {
  word.utf8() is some(text) and Degrees.read(text) == angle
}

// The third line of the output, which is where the ellipse is.
pub spec fn ellipse_line(printed: [u8]) -> [u8]? { printed.parts('\n').get(2) }

// Whether the output ends after the ellipse, or goes on with the right note.
pub spec fn tells_flatness(printed: [u8], flatness: Flatness) -> Bool {
  printed.parts('\n').get(3) is some(note) and match flatness {
    :not_flat => note.size == 0 and printed.parts('\n').size == 4
    :nearly_flat => note.starts_with("note: the covariance is close to flat")
    :flat => note.starts_with("note: the covariance is flat")
  }
}

pub fn Report.new(answer: Answer) -> Report {
  claim result.flatness == answer.ellipse.flatness
  claim read_back(result.annotation)
    == (answer.ellipse.semi_major, answer.ellipse.semi_minor, answer.ellipse.orientation)

  Report {
    position: "easting {answer.easting} m, northing {answer.northing} m",
    annotation: annotation(answer.ellipse),
    flatness: answer.ellipse.flatness,
  }
}

pub fn Report.text(self) -> Text {
  claim ellipse_line(result) == @annotation.bytes
  claim tells_flatness(result, @flatness)

  position = "grid position: {@position}"
  heading = "error ellipse (one sigma, oriented clockwise from grid north):"
  note = flatness_note(@flatness)
  proof four_lines(position, heading, @annotation, note)
  proof first_line_starts(note, "note: the covariance is close to flat")
  proof first_line_starts(note, "note: the covariance is flat")
  "{position}\n{heading}\n{@annotation}\n{note}"
}

// This is plain ASCII on one line, so that it survives any drawing program's fonts and text boxes.
pub fn annotation(ellipse: Ellipse) -> Text {
  claim not result.has('\n') and not result.has(':')
  claim reads_as(result, ellipse)
  claim read_back(result) == (ellipse.semi_major, ellipse.semi_minor, ellipse.orientation)

  proof annotation_words(
    fixed_point_text(ellipse.semi_major.units, 4),
    fixed_point_text(ellipse.semi_minor.units, 4),
    fixed_point_text(ellipse.orientation.units, 2),
  )
  "semi-major {ellipse.semi_major} m, semi-minor {ellipse.semi_minor} m, "
    + "orientation {ellipse.orientation} deg"
}

table flatness_note(flatness: Flatness) -> Str {
  :not_flat    => ""
  :nearly_flat => "note: the covariance is close to flat along some direction, so the ellipse is nearly a line\n"
  :flat        => "note: the covariance is flat along some direction, so the semi-minor axis is zero\n"
}
