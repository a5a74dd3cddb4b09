const six = Moment.epoch() + 6h

// Its last reading is 90 minutes after its first.
const storm = Timeline { start: six, step: 10, points: 10 }

fn after_six(start: Duration, end: Duration) -> Period {
  Period { start: six + start, end: six + end }
}

test "each period starts where the last one ends" {
  expect Periods { start: six, length: 745, count: 2 }.list()
    == [after_six(0m, 745m), after_six(745m, 1490m)]
}

test "a forecast reaches a period that starts at its last reading, and spans one that ends there" {
  for (start, end, reaches, spans) in [
    (-60m, 0m, false, false),
    (-60m, 1s, true, false),
    (-1s, 30m, true, false),
    (0m, 90m, true, true),
    (21m, 26m, true, true),
    (60m, 90m + 1s, true, false),
    (-60m, 120m, true, false),
    (90m, 120m, true, false),
    (90m + 1s, 120m, false, false),
  ] {
    expect storm.reaches(after_six(start, end)) == reaches
    expect storm.spans(after_six(start, end)) == spans
  }
}

test "a reading isn't before its own time" {
  expect [-24h, 0s, 1s, 10m, 601s, 90m, 91m, 24h].map(it => storm.readings_before(six + it))
    == [0, 0, 1, 1, 2, 9, 10, 10]
}
