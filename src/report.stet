// The text that the surveyor reads.
part proofs/report

import ./answer { Answer }
import ./ellipse { Degrees, Ellipse, Flatness, Metres }

// Which of an ellipse's two sets of numbers is written.
pub type Style = one_sigma | plan

// The annotation is made once, and is both printed and copied, so the two can't differ.
pub type Report {
  position: Text,
  pub readonly annotation: Text,
  pub readonly flatness: Flatness,
  pub readonly style: Style,
}
  claim not @position.has('\n') and not @annotation.has('\n')

// What a pasted line says: the semi-axes and the orientation, and whether they're at 95%.
pub type Reading = one_sigma(Metres, Metres, Degrees) | at_95_percent(Int, Int, Int)

// Reads pasted text, for the claims. It's none unless that's just the three numbers, each between
// its label and its unit, and after a plan's numbers "(95%)".
pub fn read_back(pasted: Str) -> Reading? {
  match pasted.split(' ').list() {
    ["semi-major", major, "m,", "semi-minor", minor, "m,", "orientation", angle, "deg"] =>
      :one_sigma(try Metres.read(major), try Metres.read(minor), try Degrees.read(angle))
    [
      "semi-major",
      major,
      "mm,",
      "semi-minor",
      minor,
      "mm,",
      "orientation",
      angle,
      "deg",
      "(95%)",
    ] => :at_95_percent(try major.to_int(), try minor.to_int(), try angle.to_int())
    else => none
  }
}

// What an ellipse's line has to say.
pub spec fn reading_of(ellipse: Ellipse, style: Style) -> Reading {
  (one_sigma, plan) = (ellipse.one_sigma, ellipse.plan)
  match style {
    :one_sigma => :one_sigma(one_sigma.semi_major, one_sigma.semi_minor, one_sigma.orientation)
    :plan => :at_95_percent(plan.semi_major, plan.semi_minor, plan.orientation.units)
  }
}

// Whether a line says that, for claims on many lines, which can't suppose that `read_back` returns.
pub spec fn reads_as(pasted: [u8], ellipse: Ellipse, style: Style) -> Bool {
  words = pasted.parts(' ')
  unit = if style == :plan { "mm," } else { "m," }
  words.size >= 9
    and words[..9] == [
      "semi-major",
      words[1],
      unit,
      "semi-minor",
      words[4],
      unit,
      "orientation",
      words[7],
      "deg",
    ]
    and are_numbers_of(words[1], words[4], words[7], ellipse, style)
    and match style {
      :one_sigma => words.size == 9
      :plan => words.size == 10 and words[9] == "(95%)"
    }
}

pub spec fn are_numbers_of(
  major: [u8],
  minor: [u8],
  angle: [u8],
  ellipse: Ellipse,
  style: Style,
) -> Bool {
  match style {
    :one_sigma => is_length(major, ellipse.one_sigma.semi_major)
      and is_length(minor, ellipse.one_sigma.semi_minor)
      and is_angle(angle, ellipse.one_sigma.orientation)
    :plan => parsed_int(major) == ellipse.plan.semi_major
      and parsed_int(minor) == ellipse.plan.semi_minor
      and parsed_int(angle) == ellipse.plan.orientation.units
  }
}

pub spec fn is_length(word: [u8], length: Metres) -> Bool {
  word.utf8() is some(text) and Metres.read(text) == length
}

spec fn is_angle(word: [u8], angle: Degrees) -> Bool {
  word.utf8() is some(text) and Degrees.read(text) == angle
}

// The third line of the output, which is where the ellipse is.
pub spec fn ellipse_line(printed: [u8]) -> [u8]? { printed.parts('\n').get(2) }

// Whether the second line says which ellipse it is.
pub spec fn tells_style(printed: [u8], style: Style) -> Bool {
  printed.parts('\n').get(1) is some(line) and match style {
    :one_sigma => line == "error ellipse (one sigma, oriented clockwise from grid north):"
    :plan => line == "error ellipse (95%, oriented clockwise from grid north):"
  }
}

// Whether the output ends after the ellipse, or goes on with the right note.
pub spec fn tells_flatness(printed: [u8], flatness: Flatness) -> Bool {
  printed.parts('\n').get(3) is some(note) and match flatness {
    :not_flat => note.size == 0 and printed.parts('\n').size == 4
    :nearly_flat => note.starts_with("note: the covariance is close to flat")
    :flat => note.starts_with("note: the covariance is flat")
  }
}

pub fn Report.new(answer: Answer, style: Style) -> Report {
  claim result.flatness == answer.ellipse.flatness and result.style == style
  claim read_back(result.annotation) == reading_of(answer.ellipse, style)

  Report {
    position: "easting {answer.easting} m, northing {answer.northing} m",
    annotation: annotation(answer.ellipse, style),
    flatness: answer.ellipse.flatness,
    style,
  }
}

pub fn Report.text(self) -> Text {
  claim ellipse_line(result) == @annotation.bytes
  claim tells_flatness(result, @flatness)
  claim tells_style(result, @style)

  position = "grid position: {@position}"
  heading = ellipse_heading(@style)
  note = flatness_note(@flatness)
  proof four_lines(position, heading, @annotation, note)
  proof first_line_starts(note, "note: the covariance is close to flat")
  proof first_line_starts(note, "note: the covariance is flat")
  "{position}\n{heading}\n{@annotation}\n{note}"
}

// This is plain ASCII on one line, so that it survives any drawing program's fonts and text boxes.
pub fn annotation(ellipse: Ellipse, style: Style) -> Text {
  claim not result.has('\n') and not result.has(':')
  claim reads_as(result, ellipse, style)
  claim read_back(result) == reading_of(ellipse, style)

  match style {
    :one_sigma => {
      one_sigma = ellipse.one_sigma
      proof annotation_words(
        fixed_point_text(one_sigma.semi_major.units, 4),
        fixed_point_text(one_sigma.semi_minor.units, 4),
        fixed_point_text(one_sigma.orientation.units, 2),
      )
      "semi-major {one_sigma.semi_major} m, semi-minor {one_sigma.semi_minor} m, "
        + "orientation {one_sigma.orientation} deg"
    }
    :plan => {
      plan = ellipse.plan
      proof plan_annotation_words(
        signed_decimal(plan.semi_major),
        signed_decimal(plan.semi_minor),
        signed_decimal(plan.orientation.units),
      )
      "semi-major {plan.semi_major} mm, semi-minor {plan.semi_minor} mm, "
        + "orientation {plan.orientation.units} deg (95%)"
    }
  }
}

table ellipse_heading(style: Style) -> Str {
  :one_sigma => "error ellipse (one sigma, oriented clockwise from grid north):"
  :plan      => "error ellipse (95%, oriented clockwise from grid north):"
}

table flatness_note(flatness: Flatness) -> Str {
  :not_flat    => ""
  :nearly_flat => "note: the covariance is close to flat along some direction, so the ellipse is nearly a line\n"
  :flat        => "note: the covariance is flat along some direction, so the semi-minor axis is zero\n"
}
