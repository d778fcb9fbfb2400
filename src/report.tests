// The claims on the clipboard are only as strict as `read_back` is.
test "only a whole annotation reads back" {
  whole = "semi-major 0.0239 m, semi-minor 0.0202 m, orientation 43.77 deg"
  expect read_back(whole) == (0.0239, 0.0202, 43.77)
  expect read_back(whole[..each(0..whole.size)]) is none
  expect read_back(whole + "\n") is none
  expect read_back(whole.replace("0.0239", "0.02391")) is none
}
