// Lemmas on how the table and the copy split into lines and cells.
part of job_report

proof fn is_one_line(text: [u8]) {
  require is_utf8(text), every point in utf8_chars(text) { point > 0x1f }
  claim not text.has('\n')
}

proof fn joined_lines(lines: [Text]) {
  require lines.size > 0, every line in lines { not line.has('\n') }
  claim lines.join("\n").parts('\n') == lines.map(line => line.bytes)
}

proof fn doubling_is_undone(name: [u8]) {
  claim undoubled(name.replace("\"", "\"\"")) == some(name)
  decreases name.size

  if name.find('"') is some(at) {
    rest = name[at + 1..].replace("\"", "\"\"")
    doubled = name[..at] + "\"\"" + rest
    prove name.find_bytes("\"") == some(at)
    prove name.replace("\"", "\"\"") == doubled
    doubling_is_undone(name[at + 1..])
    prove doubled.find('"') == some(at)
    prove doubled[at + 2..] == rest
    prove doubled[..at + 1] + name[at + 1..] == name
  } else {
    prove name.find_bytes("\"") is none
  }
}

proof fn row_cells(name: [u8], a: [u8], b: [u8], c: [u8], d: [u8], e: [u8], f: [u8]) {
  require not a.has(','), not b.has(','), not c.has(',')
  require not d.has(','), not e.has(','), not f.has(',')

  cells = (name + "," + a + "," + b + "," + c + "," + d + "," + e + "," + f).parts(',')
  at = cells.size - 6
  claim at >= 1 and cells[..at].join(",") == name
  claim cells[at] == a and cells[at + 1] == b and cells[at + 2] == c
  claim cells[at + 3] == d and cells[at + 4] == e and cells[at + 5] == f

  // Each comma adds one cell. The prover could skip some of these steps, but a reader couldn't.
  parts_join(name, ',', a)
  parts_join(name + "," + a, ',', b)
  parts_join(name + "," + a + "," + b, ',', c)
  parts_join(name + "," + a + "," + b + "," + c, ',', d)
  parts_join(name + "," + a + "," + b + "," + c + "," + d, ',', e)
  parts_join(name + "," + a + "," + b + "," + c + "," + d + "," + e, ',', f)
  parts_rejoin(name, cells[..at], ",")
}
