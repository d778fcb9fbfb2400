// The claims on the clipboard are only as strict as `read_back` is.
test "only a whole annotation reads back" {
  whole = "semi-major 0.0239 m, semi-minor 0.0202 m, orientation 43.77 deg"
  expect read_back(whole) == :one_sigma(0.0239, 0.0202, 43.77)
  expect read_back(whole[..each(0..whole.size)]) is none
  expect read_back(whole + "\n") is none
  expect read_back(whole.replace("0.0239", "0.02391")) is none
}

test "a plan's annotation only reads back in whole numbers, and with its 95%" {
  whole = "semi-major 58 mm, semi-minor 49 mm, orientation 44 deg (95%)"
  expect read_back(whole) == :at_95_percent(58, 49, 44)
  expect read_back(whole[..each(0..whole.size)]) is none
  expect read_back(whole + "\n") is none
  expect read_back(whole.replace("58", "58.4")) is none
  expect read_back(whole.replace("mm", "m")) is none
}
