// A slow model of the broker, and random stories to compare the real one with it. It's written from
// README.md, and shares no code with the broker.
import random

const stations: List<Text> = ["delfzijl", "hoek", "hoek-2"]

// Forecasts and subscribers are numbered from 0, in the order in which they appear. A start or an
// end is in seconds, from a moment that the test chooses.
pub data Shape { runs: Int, start: Int = 0, step: Int, points: Int, stations: List<Text> }
pub data Delivery { forecast: Int, station: Text, run: Int, levels: List<Int> }
pub data Failure { forecast: Int, run: Int }
pub data Ask { station: Text, height: Int, minutes: Int, fifths: Int, tides: Tides? = none }
pub data Tides { start: Int, minutes: Int, count: Int }
pub data Tide { start: Int, end: Int }

pub fn Shape.time_of(self, reading: Int) -> Int { @start + reading * @step * 60 }

pub fn Delivery.line(self) -> Text {
  "LEVELS f{@forecast} {@run} {@station} {@levels.map(level => "{level}").join(" ")}"
}

pub fn Failure.line(self) -> Text { "FAILED f{@forecast} {@run}" }

pub type Step =
  | announce(Shape)
  | deliver(Delivery)
  | fail_run(Failure)
  | subscribe(Ask)
  | look(subscriber: Int)

// A line that got `OK saved`.
type Line = levels(Delivery) | failed(Failure)

// What a subscriber is told about one forecast, or about one tide in it.
pub type Kind = yes | no | partial | uncovered | outside | expired | pending
pub data Counts { exceeding: Int, not_exceeding: Int, pending: Int, needed: Int }
pub data Report { forecast: Int, kind: Kind, counts: Counts?, tide: Tide? = none }

// `unanswered` says how many lines of each such forecast there were at the subscriber's last look.
data Listener { ask: Ask, unanswered: Map<Int, Int>, heard: List<Report> = [] }

pub type Model {
  pub readonly forecasts: List<Shape> = [],
  saved: List<Line> = [],
  pub readonly subscribers: List<Listener> = [],
}

pub fn Model.new() -> Model { Model {} }

fn Model.is_live(self, forecast: Int) -> Bool { @forecasts.size - forecast <= 16 }
fn Model.keeps_runs_of(self, forecast: Int) -> Bool { @forecasts.size - forecast <= 20 }

pub fn Model.announce(edit self, shape: Shape) {
  for edit subscriber in @subscribers { subscriber.unanswered[@forecasts.size] = 0 }
  @forecasts.push(shape)
}

// Returns the publisher's reply.
pub fn Model.deliver(edit self, sent: Delivery) -> Text {
  for level in sent.levels {
    if level == -999 { return "ERR missing_level" }
    if level.abs() > 2_000 { return "ERR bad_level" }
  }

  shape = @forecasts.get(sent.forecast) else return "ERR unknown_forecast"
  if not @is_live(sent.forecast) { return "ERR expired" }
  if sent.run > shape.runs { return "ERR bad_run" }
  if not shape.stations.has(sent.station) { return "ERR unknown_station" }
  if sent.levels.size != shape.points { return "ERR wrong_count" }
  for line in @lines_for(sent.forecast, sent.station) {
    if line is :levels(earlier) and earlier.run == sent.run {
      return if earlier == sent { "OK repeat" } else { "ERR conflict" }
    }
  }

  if @has_failed(sent.forecast, sent.run) { return "ERR conflict" }
  @saved.push(:levels(sent))
  "OK saved"
}

// Returns the publisher's reply.
pub fn Model.fail_run(edit self, sent: Failure) -> Text {
  shape = @forecasts.get(sent.forecast) else return "ERR unknown_forecast"
  if not @is_live(sent.forecast) { return "ERR expired" }
  if sent.run > shape.runs { return "ERR bad_run" }
  if @has_failed(sent.forecast, sent.run) { return "OK repeat" }
  remaining =
    List.filled_by(shape.runs, at => at + 1).filter(run => not @has_failed(sent.forecast, run))
  if remaining == [sent.run] { return "ERR last_run" }
  @saved.push(:failed(sent))
  "OK saved"
}

fn Model.has_failed(self, forecast: Int, run: Int) -> Bool {
  @saved.has(:failed(Failure { forecast, run }))
}

fn Model.lines_for(self, forecast: Int, station: Str) -> List<Line> {
  @saved.filter(line => match line {
    :levels(it) => it.forecast == forecast and it.station == station
    :failed(it) => it.forecast == forecast
  })
}

pub fn Model.subscribe(edit self, ask: Ask) {
  var unanswered = Map<Int, Int>()
  for forecast in 0..@forecasts.size {
    if @is_live(forecast) { unanswered[forecast] = 0 }
  }

  @subscribers.push(Listener { ask, unanswered })
}

// Returns the subscriber's new answers, and then the verdicts that are still to come.
pub fn Model.look(edit self, subscriber: Int) -> List<Report> {
  ask = @subscribers[subscriber].ask
  var answers = List<Report>(), pending = List<Report>(), unanswered = Map<Int, Int>()
  for forecast, seen in @subscribers[subscriber].unanswered {
    var lines = @lines_for(forecast, ask.station)
    if not @keeps_runs_of(forecast) { lines.truncate(seen) }
    for report in @reports(ask, forecast, lines) {
      if report.kind is :pending {
        unanswered[forecast] = lines.size
        pending.push(report)
      } else if not @subscribers[subscriber].heard.has(report) {
        answers.push(report)
      }
    }
  }

  @subscribers[subscriber].unanswered = unanswered
  @subscribers[subscriber].heard.extend(answers)
  answers + pending
}

fn Model.reports(self, ask: Ask, forecast: Int, lines: [Line]) -> List<Report> {
  shape = @forecasts[forecast]
  if not shape.stations.has(ask.station) {
    return [Report { forecast, kind: :uncovered, counts: none }]
  }

  tides = ask.tides else return [@report(ask, none, forecast, lines)]
  var reports = List<Report>(), start = tides.start
  for _ in 0..tides.count {
    end = start + tides.minutes * 60
    if shape.start < end and shape.time_of(shape.points - 1) >= start {
      reports.push(@report(ask, Tide { start, end }, forecast, lines))
    }

    start = end
  }

  if reports.is_empty() { [Report { forecast, kind: :outside, counts: none }] } else { reports }
}

fn Model.report(self, ask: Ask, tide: Tide?, forecast: Int, lines: [Line]) -> Report {
  shape = @forecasts[forecast]
  lacks_hours =
    tide is some(it) and (it.start < shape.start or it.end > shape.time_of(shape.points - 1))
  for size in 0..=lines.size {
    if endings(ask, tide, shape, lines[..size]).keys() is [kind] {
      said: Kind = if kind is :no and lacks_hours { :partial } else { kind }
      return Report { forecast, kind: said, counts: counts(ask, tide, shape, lines[..size]), tide }
    }
  }

  kind: Kind = if @is_live(forecast) { :pending } else { :expired }
  Report { forecast, kind, counts: counts(ask, tide, shape, lines), tide }
}

// Returns the verdicts that a forecast could still end with, by trying every way to finish it.
fn endings(ask: Ask, tide: Tide?, shape: Shape, lines: [Line]) -> Set<Kind> {
  so_far = counts(ask, tide, shape, lines)
  can_exceed = exceeds(ask, tide, shape, List.filled(shape.points, ask.height + 1))
  var verdicts = Set<Kind>()
  for finishing in 0..=so_far.pending {
    runs = so_far.exceeding + so_far.not_exceeding + finishing
    if runs == 0 { continue }  // They can't all fail.
    for flooding in 0..=finishing {
      total = so_far.exceeding + if can_exceed { flooding } else { 0 }
      verdicts.add(if total * 5 >= ask.fifths * runs { :yes } else { :no })
    }
  }

  verdicts
}

fn counts(ask: Ask, tide: Tide?, shape: Shape, lines: [Line]) -> Counts {
  var runs = List<Delivery>(), remaining = shape.runs
  for line in lines {
    match line {
      :levels(sent) => runs.push(sent)
      :failed(sent) => if runs.all(it => it.run != sent.run) { remaining -= 1 }
    }
  }

  exceeding = runs.count(run => exceeds(ask, tide, shape, run.levels))
  var needed = 0
  while needed * 5 < ask.fifths * remaining { needed += 1 }
  Counts { exceeding, not_exceeding: runs.size - exceeding, pending: remaining - runs.size, needed }
}

fn exceeds(ask: Ask, tide: Tide?, shape: Shape, levels: [Int]) -> Bool {
  for first in 0..levels.size {
    for last in first..levels.size {
      is_unbroken = levels[first..last + 1].all(level => level > ask.height)
      misses =
        tide is some(it) and (shape.time_of(first) >= it.end or shape.time_of(last) < it.start)
      if is_unbroken and not misses and (last - first) * shape.step >= ask.minutes { return true }
    }
  }

  false
}

// ## Stories

// Returns the steps for this many random events. Then each subscriber takes a last look.
pub fn story(seed: u64, events: Int) -> List<Step> {
  var rng = random.new(seed), steps = List<Step>(), shapes = List<Shape>(), subscribers = 0
  for _ in 0..events {
    match rng.below(23) {
      0..=1 => {
        // A burst leaves the earlier forecasts about to expire, expired or without their runs.
        for _ in 0..if rng.below(5) == 0 { 13 + rng.below(9) } else { 1 } {
          shape = draw_shape(edit rng)
          shapes.push(shape)
          steps.push(:announce(shape))
        }
      }
      2..=3 => {
        subscribers += 1
        steps.push(:subscribe(draw_ask(edit rng)))
      }
      4..=7 => if subscribers > 0 { steps.push(:look(rng.below(subscribers))) }
      8..=10 => if shapes.size > 0 { steps.push(:fail_run(draw_failure(edit rng, shapes))) }
      else => if shapes.size > 0 { steps.push(:deliver(draw_delivery(edit rng, shapes))) }
    }
  }

  for subscriber in 0..subscribers { steps.push(:look(subscriber)) }
  steps
}

fn draw_shape(edit rng: random.Rng) -> Shape {
  var listed = copy stations
  rng.shuffle(edit listed)
  listed.truncate(1 + rng.below(3))
  Shape {
    runs: 1 + rng.below(5),
    start: 300 * rng.below(3),
    step: 5 * (1 + rng.below(3)),
    points: 1 + rng.below(5),
    stations: listed,
  }
}

fn draw_ask(edit rng: random.Rng) -> Ask {
  Ask {
    station: stations[rng.below(3)],
    height: 299 + rng.below(3),
    minutes: 5 * min(rng.below(9), rng.below(9)),
    fifths: 1 + rng.below(5),
    tides: if rng.below(2) == 0 { draw_tides(edit rng) } else { none },
  }
}

// Their edges are often at a reading, or a second to either side of one.
fn draw_tides(edit rng: random.Rng) -> Tides {
  Tides {
    start: 300 * (rng.below(8) - 3) + [0, 0, -1, 1][rng.below(4)],
    minutes: [1, 3, 5, 10, 15, 40][rng.below(6)],
    count: 1 + rng.below(6),
  }
}

// It's usually for one of the latest forecasts, and usually fits it.
fn draw_delivery(edit rng: random.Rng, shapes: [Shape]) -> Delivery {
  ages = [0, 0, 0, 0, 1, 1, 15, 16]
  forecast = max(shapes.size - 1 - ages[rng.below(ages.size)], 0)
  shape = shapes[forecast]
  var sent = Delivery {
    forecast,
    station: shape.stations[rng.below(shape.stations.size)],
    run: 1 + rng.below(shape.runs),
    levels: List.filled_by(shape.points, _ => 299 + rng.below(4)),
  }

  match rng.below(30) {
    0 => sent.forecast = shapes.size
    1 => sent.station = stations[rng.below(3)]
    2 => sent.run = shape.runs + 1
    3 => sent.levels.push(300)
    4 => sent.levels.truncate(1)
    else => {}
  }

  // Whatever else is wrong with it, any of its readings may be missing, out of range or nearly so.
  odd_levels = [-999, -999, -999, -998, -1_000, 999, -2_000, -2_001, 2_001]
  if rng.below(6) == 0 {
    for edit level in sent.levels {
      if rng.below(2) == 0 { level = odd_levels[rng.below(odd_levels.size)] }
    }
  }

  sent
}

// Its run may have sent none, some or all of its levels.
fn draw_failure(edit rng: random.Rng, shapes: [Shape]) -> Failure {
  like = draw_delivery(edit rng, shapes)
  Failure { forecast: like.forecast, run: like.run }
}
