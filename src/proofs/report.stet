// Lemmas on how the report splits into lines and words.
part of report

proof fn four_lines(first: [u8], second: [u8], third: [u8], rest: [u8]) {
  require not first.has('\n'), not second.has('\n'), not third.has('\n')
  claim (first + "\n" + second + "\n" + third + "\n" + rest).parts('\n')
    == [first, second, third] + rest.parts('\n')
}

proof fn first_line_starts(text: [u8], start: [u8]) {
  claim if text.starts_with(start) and not start.has('\n') {
    text.parts('\n')[0].starts_with(start)
  }
}

proof fn annotation_words(major: [u8], minor: [u8], angle: [u8]) {
  require not major.has(' '), not minor.has(' '), not angle.has(' ')
  claim (
    "semi-major " + major + " m, semi-minor " + minor + " m, orientation " + angle + " deg"
  ).parts(' ')
    == ["semi-major", major, "m,", "semi-minor", minor, "m,", "orientation", angle, "deg"]

  three_words("semi-major", major, "m,")
  three_words("semi-minor", minor, "m,")
  three_words("orientation", angle, "deg")
  a = "semi-major".bytes + " " + major + " " + "m,"
  b = "semi-minor".bytes + " " + minor + " " + "m,"
  c = "orientation".bytes + " " + angle + " " + "deg"
  parts_join(a + " " + b, ' ', c)
  prove "semi-major " + major + " m, semi-minor " + minor + " m, orientation " + angle + " deg"
    == a + " " + b + " " + c
}

proof fn plan_annotation_words(major: [u8], minor: [u8], angle: [u8]) {
  require not major.has(' '), not minor.has(' '), not angle.has(' ')
  claim (
    "semi-major " + major + " mm, semi-minor " + minor + " mm, orientation " + angle + " deg (95%)"
  ).parts(' ')
    == [
      "semi-major",
      major,
      "mm,",
      "semi-minor",
      minor,
      "mm,",
      "orientation",
      angle,
      "deg",
      "(95%)",
    ]

  three_words("semi-major", major, "mm,")
  three_words("semi-minor", minor, "mm,")
  three_words("orientation", angle, "deg")
  a = "semi-major".bytes + " " + major + " " + "mm,"
  b = "semi-minor".bytes + " " + minor + " " + "mm,"
  c = "orientation".bytes + " " + angle + " " + "deg"
  parts_join(a + " " + b, ' ', c)
  parts_join(a + " " + b + " " + c, ' ', "(95%)")
  prove "semi-major "
      + major
      + " mm, semi-minor "
      + minor
      + " mm, orientation "
      + angle
      + " deg (95%)"
    == a + " " + b + " " + c + " " + "(95%)"
}

proof fn three_words(label: [u8], number: [u8], unit: [u8]) {
  require not label.has(' '), not number.has(' '), not unit.has(' ')
  claim (label + " " + number + " " + unit).parts(' ') == [label, number, unit]
}
