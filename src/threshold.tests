import sim
import tasks

// The readings are ten minutes apart, and the height is 300.
fn scan_of(minutes: Minutes, levels: [Level]) -> Scan {
  timeline = Timeline { start: Moment.epoch(), step: 10, points: 10 }
  Scan(Threshold { height: 300, minutes }, levels, timeline)
}

fn lasts(minutes: Minutes, levels: [Level], period: Period? = none) -> Bool {
  var scan = scan_of(minutes, levels)
  scan.exceeds_in(period)
}

fn during(start: Duration, end: Duration) -> Period {
  Period { start: Moment.epoch() + start, end: Moment.epoch() + end }
}

test "a stretch is measured from its first reading to its last" {
  expect lasts(20, [0, 301, 301, 301, 0])
  expect lasts(11, [301, 301, 301])
  expect not lasts(21, [0, 301, 301, 301, 0])
}

test "two high tides don't add up to one long stretch" {
  expect not lasts(20, [400, 400, 299, 400, 400])
  expect lasts(20, [400, 400, 299, 400, 400, 400])
}

test "a level that equals the height isn't above it" {
  expect not lasts(0, [300])
  expect not lasts(20, [301, 300, 301])
}

test "with no duration, one reading is enough" {
  expect lasts(0, [0, 301, 0])
  expect not lasts(1, [0, 301, 0])
  expect not lasts(0, [])
}

test "a stretch counts in full in each period that it overlaps" {
  levels: List<Level> = [0, 0, 301, 301, 301, 0, 301]
  expect not lasts(20, levels, during(0m, 20m))
  expect lasts(20, levels, during(0m, 20m + 1s))
  expect lasts(20, levels, during(21m, 26m))
  expect lasts(20, levels, during(40m, 70m))
  expect not lasts(20, levels, during(40m + 1s, 70m))
}

test "a period between two readings needs both of them to be high" {
  expect lasts(0, [301, 301], during(1m, 9m))
  expect not lasts(0, [301, 0], during(1m, 9m))
  expect not lasts(0, [0, 301], during(1m, 9m))
}

test "one scan answers for one period after another" {
  var scan = scan_of(10, [301, 301, 301, 0, 301, 0, 0, 301, 301, 0])
  expect List.filled_by(7, at => scan.exceeds_in(during(15m * at, 15m * (at + 1))))
    == [true, true, false, false, true, true, false]
}

test "a scan that's asked about an earlier period panics, and gives no answer" {
  sim.allow_panics(1)
  expect tasks.isolated(() => {
    var scan = scan_of(0, [301, 0, 0, 0])
    _ = scan.exceeds_in(during(20m, 40m))
    scan.exceeds_in(during(0m, 20m))
  }) fails tasks.StopReport { .. }
}
