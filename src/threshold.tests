// The readings are ten minutes apart, and the height is 300.
fn lasts(minutes: Minutes, levels: [Level]) -> Bool {
  Threshold { height: 300, minutes }.is_exceeded_by(levels, 10)
}

test "a stretch is measured from its first reading to its last" {
  expect lasts(20, [0, 301, 301, 301, 0])
  expect lasts(11, [301, 301, 301])
  expect not lasts(21, [0, 301, 301, 301, 0])
}

test "two high tides don't add up to one long stretch" {
  expect not lasts(20, [400, 400, 299, 400, 400])
  expect lasts(20, [400, 400, 299, 400, 400, 400])
}

test "a level that equals the height isn't above it" {
  expect not lasts(0, [300])
  expect not lasts(20, [301, 300, 301])
}

test "with no duration, one reading is enough" {
  expect lasts(0, [0, 301, 0])
  expect not lasts(1, [0, 301, 0])
  expect not lasts(0, [])
}
