test "a forecast's start may have any offset, and its stations any order" {
  expect parse_publication("FORECAST f 3 2027-01-08T07:00:00+01:00 10 6 hoek delfzijl")
    == parse_publication("FORECAST  f 3 2027-01-08T06:00:00Z 10 6 delfzijl hoek ")
}

test "a bad forecast is told what's wrong with it" {
  stations = List.filled_by(41, i => "s{i}").join(" ")
  for (line, refusal) in [
    ("", Refusal.unknown_command),
    ("forecast f 3 2027-01-08T06:00:00Z 10 6 hoek", :unknown_command),
    ("FORECAST f 3 2027-01-08T06:00:00Z 10 6", :bad_arguments),
    ("FORECAST f=1 3 2027-01-08T06:00:00Z 10 6 hoek", :bad_name),
    ("FORECAST f 0 2027-01-08T06:00:00Z 10 6 hoek", :bad_runs),
    ("FORECAST f 501 2027-01-08T06:00:00Z 10 6 hoek", :bad_runs),
    ("FORECAST f 3 2027-01-08T06:00:00 10 6 hoek", :bad_start),
    ("FORECAST f 3 2027-01-08T06:00:00.5Z 10 6 hoek", :bad_start),
    ("FORECAST f 3 9999-01-08T06:00:00Z 10 6 hoek", :bad_start),
    ("FORECAST f 3 2027-01-08T06:00:00Z 0 6 hoek", :bad_step),
    ("FORECAST f 3 2027-01-08T06:00:00Z 10 0 hoek", :bad_points),
    ("FORECAST f 3 2027-01-08T06:00:00Z 10 5001 hoek", :bad_points),
    ("FORECAST f 3 2027-01-08T06:00:00Z 10 6 hoek é", :bad_station),
    ("FORECAST f 3 2027-01-08T06:00:00Z 10 6 hoek hoek", :bad_station),
    ("FORECAST f 500 2027-01-08T06:00:00Z 10 6 {stations}", :too_large),
    ("FORECAST f 100 2027-01-08T06:00:00Z 10 5000 {stations}", :too_large),
  ] {
    expect refusal_of(() => { _ = parse_publication(line) }) == refusal
  }
}

test "levels are whole centimeters, within 20 meters of the datum" {
  expect parse_publication("LEVELS f 2 hoek -2000 0 +2000")
    == :levels("f", 2, "hoek", [-2000, 0, 2000])

  level = each("2001", "-2001", "-9999", "65536", "99999999999999999999", "1.5", "NaN", "-")
  expect parse_publication("LEVELS f 2 hoek 1 {level} 1") fails :bad_level
}

test "-999 marks a missing reading however it's spelled, and no other level does" {
  for level in -2_000..=2_000 {
    expect refusal_of(() => { _ = parse_publication("LEVELS f 2 hoek {level}") })
      == if level == -999 { :missing_level } else { none }
  }

  expect parse_publication("LEVELS f 2 hoek 1 -{"0".repeat(30)}999 1") fails :missing_level
}

test "a bad name, run or station outranks a missing level, as it does a bad one" {
  level = each("-999", "5000")
  expect parse_publication("LEVELS f=1 1 hoek {level}") fails :bad_name
  expect parse_publication("LEVELS f 0 hoek {level}") fails :bad_run
  expect parse_publication("LEVELS f 1 é {level}") fails :bad_station
}

test "levels need a run and at least one reading" {
  expect parse_publication("LEVELS f 0 hoek 1") fails :bad_run
  expect parse_publication("LEVELS f 1 hoek") fails :bad_arguments
}

test "odds are a ratio or a percentage, above none and up to all" {
  expect parse_odds("1/3") == Odds { numerator: 1, denominator: 3 }
  expect parse_odds("12.5%") == Odds { numerator: 125_000, denominator: 1_000_000 }
  expect parse_odds("100%") == Odds { numerator: 1_000_000, denominator: 1_000_000 }

  odds =
    each("1", "0.5", "0/3", "4/3", "1/0", "-1/-2", "1/2/3", "0%", "-5%", "100.1%", "5.00001%", "%")
  expect parse_request("SUBSCRIBE dike hoek 300 30 {odds}") fails :bad_odds
}

test "a bad subscription is told what's wrong with it" {
  expect parse_request("SUBSCRIBE dike hoek 300 30") fails :bad_arguments
  expect parse_request("SUBSCRIBE dike hoek 3.00 30 1/2") fails :bad_height
  expect parse_request("SUBSCRIBE dike hoek 2000 30 1/2") fails :bad_height
  expect parse_request("SUBSCRIBE dike hoek 300 -1 1/2") fails :bad_duration
}

test "periods have a forecast's kind of start, a length of up to 366 days and a count of up to 100" {
  for (ending, refusal) in [
    ("PERIODS 1969-12-31T23:59:59Z 30 1", some(Refusal.bad_period)),
    ("PERIODS 1970-01-01T00:00:00Z 1 1", none),
    ("PERIODS 2999-12-31T23:59:59Z 527040 100", none),
    ("PERIODS 3000-01-01T00:00:00Z 30 1", :bad_period),
    ("PERIODS 2027-01-08T06:00:00.5Z 30 1", :bad_period),
    ("PERIODS 2027-01-08T06:00:00Z -30 1", :bad_period),
    ("PERIODS 2027-01-08T06:00:00Z 30 99999999999999999999", :bad_period),
    ("PERIODS 2027-01-08T06:00:00Z 30 1 1", :bad_arguments),
    ("periods 2027-01-08T06:00:00Z 30 1", :bad_arguments),
    ("PERIODS", :bad_arguments),
  ] {
    expect refusal_of(() => { _ = parse_request("SUBSCRIBE a hoek 300 20 1/3 {ending}") })
      == refusal
  }
}

test "bad odds outrank a bad period" {
  expect parse_request("SUBSCRIBE a hoek 300 20 4/3 PERIODS tomorrow 0 0") fails :bad_odds
}

fn refusal_of(parse: fn() fails Refusal) -> Refusal? {
  parse() catch refusal { return refusal }
  none
}
